import ./drive { Entry }
import ./matching
import ./samples { Seed, drive_with_files, grown_from }

// Returns the findings on three alike stores, after some changes.
fn findings_after(changes: [Text]) -> List<Text> {
  paths: List<Text> = ["a/25/ann", "a/25/bo", "b/25/cy", "b/25/di", "c/25/ed", "c/25/flo"]
  drive = drive_with_files(paths, changes)
  var lines = List<Text>()
  for index, findings in find_exposures(drive, matching.match_stores(drive, 1)) {
    for finding in findings {
      verdict = match finding.verdict {
        :reachable(lacks) => "lacks {lacks}"
        :behind(folder) => "behind {drive.path(folder)}"
        :unsure(doubt) => "unsure {doubt}"
        :public => "public"
      }

      lines.push("{drive.path(index)} {finding.way} {finding.audience.inside} {verdict}")
    }
  }

  lines
}

test "alike stores have no findings, and nor does a tighter one" {
  expect findings_after([]) == []
  expect findings_after(["a/25/ 700 1", "b/25/cy 600 1"]) == []
}

test "a loose file is reachable only if all its folders are open" {
  expect findings_after(["a/25/ann 644 1"]) == ["a/25/ann read [] behind a/25/"]
  expect findings_after(["a/25/ann 644 1", "a/25/ 751 1"]) == ["a/25/ann read [] behind a/"]
  expect findings_after(["a/25/ann 644 1", "a/25/ 751 1", "a/ 751 1"])
    == ["a/25/ann read [] lacks group(1)"]
  expect findings_after(["a/25/ann 644 1", "a/25/ 751 1", "a/ 751 1", "./ 750 1"])
    == ["a/25/ann read [] behind ./"]
}

test "a mode that lets anyone in is loose unless most other stores share it" {
  expect findings_after(["a/25/ann 644 1", "b/25/cy 644 1"])
    == ["a/25/ann read [] behind a/25/", "b/25/cy read [] behind b/25/"]
  expect findings_after(["./ 750 1", "memo 644 1"]) == ["memo read [] behind ./"]
  all_loose: List<Text> = ["a/25/ann", "a/25/bo", "b/25/cy", "b/25/di", "c/25/ed", "c/25/flo"]
  expect findings_after(all_loose.map(path => "{path} 644 1")) == []
}

test "a folder that admits the group doesn't make up for a mode that lets the group write" {
  expect findings_after(["a/25/ann 666 1"])
    == ["a/25/ann read [] behind a/25/", "a/25/ann change [1] lacks owner_only"]
}

test "the same mode with another group is an exposure" {
  expect findings_after(["a/25/ann 640 2"]) == ["a/25/ann read [2] behind a/25/"]
  expect findings_after(["a/25/ann 640 2", "a/25/ 751 1", "a/ 751 1"])
    == ["a/25/ann read [2] lacks group(1)"]
}

test "an open folder exposes tight files to removal, and gives away their names" {
  expect findings_after(["a/25/ 777 1", "a/ 751 1"]) == [
    "a/25/ann remove [] lacks owner_only",
    "a/25/ann list [] lacks group(1)",
    "a/25/bo remove [] lacks owner_only",
    "a/25/bo list [] lacks group(1)",
  ]
}

test "a public document is reported even if its peers are too, or it has none" {
  changes = ["a", "b", "c"].flat_map(store => {
    ["{store}/ 751 1", "{store}/25/ 751 1", "{store}/25/poster 644 1"]
  })

  expect findings_after(changes) == ["a", "b", "c"].map(store => "{store}/25/poster read [] public")
  expect findings_after(["./ 751 1", "memo 644 1"]) == ["memo read [] public"]
}

test "a mode that lets anyone in is a doubt if there's a hard link, even if it's the norm" {
  others: List<Text> = ["a/25/bo", "b/25/cy", "b/25/di", "c/25/ed", "c/25/flo"]
  expect findings_after(others.map(path => "{path} 644 1") + ["a/25/ann 644 1 linked"])
    == ["a/25/ann read [] unsure other_names"]
  expect findings_after(others.map(path => "{path} 666 1") + ["a/25/ann 666 1 linked"])
    == ["a/25/ann read [] unsure other_names", "a/25/ann change [] unsure other_names"]
  expect findings_after(["a/25/ann 640 1 linked"]) == []
}

// Follows the path as the kernel does, for an account that's in these groups and owns nothing.
fn can_read(drive: Drive, groups: [Int], index: Size, bit: Int = 4) -> Bool {
  entry = drive.entries[index]
  bits = if groups.has(entry.group) { entry.mode >> 3 } else { entry.mode }
  (bits & bit) != 0
    and (if entry.parent is some(up) { can_read(drive, groups, up, 1) } else { true })
}

type Bits = Int where 0 <= it <= 7

test "verdicts agree with the kernel's rule" (seeds: List<(Seed, Bits, Bits)>) {
  var drive = Drive.new()
  for index, entry in grown_from(seeds.map(seed => seed.0)).entries {
    mode = if index == 0 { 0o755 } else { 0o700 + seeds[index - 1].1 * 8 + seeds[index - 1].2 }
    _ = drive.add(Entry { ..entry, mode })
  }

  accounts: List<List<Int>> = [[], [0], [1], [0, 1]]
  for index, findings in find_exposures(drive, matching.match_stores(drive, 1)) {
    if drive.entries[index].kind != :file { continue }
    found = findings.first_where(finding => finding.way == :read)
    if can_read(drive, [], index) {
      expect found is some(finding) and finding.verdict is :public | :reachable(_)
    }

    finding = found else continue
    listed = accounts.filter(groups => {
      finding.audience.inside.all(group => groups.has(group))
        and not finding.audience.outside.any(group => groups.has(group))
    })

    readers = accounts.filter(groups => can_read(drive, groups, index))
    if finding.verdict is :behind(_) {
      expect readers.size < listed.size
    } else {
      expect readers == listed and not readers.is_empty()
    }
  }
}
