import ./drive { Entry }
import ./exposure
import ./matching
import ./places
import ./samples { drive_with_files }

// Reports on a store with these files, beside two that are in order.
fn report_on(paths: [Text], changes: [Text], lists_all: Bool = false) -> Text {
  report_of(drive_with_files(paths + ["b/25/cy", "c/25/di"], changes), lists_all)
}

fn report_of(drive: Drive, lists_all: Bool = false) -> Text {
  matches = matching.match_stores(drive, 1)
  found = places.gather(drive, matches, exposure.find_exposures(drive, matches))
  places_text(drive, found, GroupNames.parse("hr:x:1:\nstaff:x:2:"), lists_all)
}

test "each kind of exposure has its section" {
  changes: List<Text> = [
    "./ 751 1",
    "a/ 751 1",
    "a/25/ 751 1",
    "a/25/ann 660 2",
    "a/25/bo 644 1",
    "a/25/old/ed 604 1",
    "memo 644 1",
  ]

  expect report_on(["a/25/ann", "a/25/bo", "a/25/old/ed"], changes) == """

    REACHABLE
    More people have access to these than at most other stores.

      a/25/bo
        Anyone can read it. Most other stores allow only group hr.
      a/25/ann
        Anyone in staff can read it. Most other stores allow only group hr.
        Anyone in staff can change it. Most other stores allow only the owner.

    OPEN TO ANYONE
    These need no group at all, though they don't stand out from other stores.

      memo
        Anyone can read it.

    LOOSE, BEHIND A CLOSED FOLDER
    These have loose modes, but a folder above makes up for it.

      a/25/old/ed
        The mode would let anyone outside hr read it, but a/25/old/ lets in only group hr.

    """
}

test "one wrong folder is one place, which names three documents unless it's asked for all" {
  paths = List.filled_by(5, n => "a/25/x/{n}")
  changes: List<Text> = ["a/25/x/ 770 1"]
  expect report_on(paths, changes).ends_with("""
      a/25/x/  (5 documents)
        Anyone in hr can remove or replace them. Most other stores allow only the owner.
          a/25/x/0
          a/25/x/1
          a/25/x/2
          and 2 more

    """)

  expect report_on(paths, changes, lists_all: true).ends_with("a/25/x/3\n      a/25/x/4\n")
}

test "applicants' own closed folders make one place, if they're closed alike" {
  changes: List<Text> = ["a/25/p/cv 644 1", "a/25/q/cv 644 1", "a/25/r/cv 644 1", "a/25/r/ 700 1"]
  expect report_on(["a/25/p/cv", "a/25/q/cv", "a/25/r/cv"], changes).ends_with("""
      a/25/  (2 documents)
        The mode would let anyone read them, but a/25/p/ lets in only group hr. The rest are behind folders like it.
          a/25/p/cv
          a/25/q/cv
      a/25/r/cv
        The mode would let anyone read it, but a/25/r/ is closed to all but its owner.

    """)
}

test "a document that needs two groups names both" {
  expect report_on(["a/25/ann"], ["a/25/ann 660 2"])
    .contains("Anyone in both hr and staff can change")
}

test "a closed folder doesn't protect a file that has another name" {
  var drive = drive_with_files(["b/cy", "a/bo"])
  _ = drive.add(Entry {
    name: "ann",
    parent: 3,
    kind: :file,
    group: 1,
    mode: 0o644,
    has_other_names: true,
  })

  expect report_of(drive).starts_with("\nPERHAPS REACHABLE\n")
  expect report_of(drive).contains("  a/ann\n    The mode would let anyone read it by another name")
}

test "a folder with an access control list protects a file only if its mode disables the list" {
  var drive = drive_with_files(["a/25/ann", "b/25/cy"], ["a/25/ann 644 1"])
  drive.acl_folders.add(2)
  expect report_of(drive).contains("but a/ lets in only group hr.")
  drive.acl_folders.add(1)
  expect report_of(drive).starts_with("\nPERHAPS REACHABLE\n")
  expect report_of(drive).contains("and a/25/ has an access control list.")

  var closed =
    drive_with_files(["a/25/ann", "b/25/cy", "c/25/di"], ["a/25/ann 644 1", "a/25/ 700 1"])
  closed.acl_folders.add(2)
  expect report_of(closed).contains("but a/25/ is closed to all but its owner.")
}
