// These tests run the real main on a simulated machine.
import file_details
import server/scenarios { CommandResult, main_host, run_command, start_command, write_file }
import ./draws { draw }
import ./kernel_model { folders_above }
import ./report_reader { section_of }
import ./samples { drive_of }
import ./drive { Drive }

// Runs a test's commands on a machine whose folder d holds these entries (see `drive_of`).
fn with_drive(lines: [Text], scene: fn()) {
  scenarios.run(main, autostart: false, files: [("/etc/group", "hr:x:7:\n")], () => {
    main_host().run_function(() => create(drive_of(lines)))
    scene()
  })
}

fn create(drive: Drive) {
  io.make_folders("d")
  top = io.Folder.open_to_edit("d")
  for index in 1..drive.entries.size {
    path = drive.path(index).trim_suffix("/")
    if drive.entries[index].kind == :folder { top.make_folders(path) } else { top.save(path, "") }
  }

  for index, entry in reverse drive.entries {
    path = if index == 0 { "" } else { copy drive.path(index).trim_suffix("/") }
    file_details.set_metadata(top, path, mode: entry.mode, group: entry.group)
  }
}

test "the policy has the branches, and then the exceptions" with scenarios {
  lines: List<Text> = [
    "./ 2750 7",
    "a 640 7",
    "b 640 7",
    "c 644 8",
    "offers/ 2700 7",
    "offers/1 600 7",
    "offers/2 600 7",
  ]

  with_drive(lines, () => {
    expect run_command("d") == CommandResult {
      stdout: """
        Surveyed 7 entries. The policy has 3 rules.
        Found 1 store, and compared 0 of 5 documents with those at other stores.
        Places to look at: 0 reachable, 0 open to anyone, 0 perhaps reachable, 1 loose behind a closed folder.

        LOOSE, BEHIND A CLOSED FOLDER
        These have loose modes, but a folder above makes up for it.

          c
            The mode would let anyone read it, but ./ lets in only group hr.

        POLICY
        Each rule holds for its folder and all that's below it, until a deeper rule overrides it.

          ./                                    group hr, folders 2750, files 0640
          offers/                               folders 2700 (not 2750), files 0600 (not 0640)

        EXCEPTIONS
        Each of these rules is needed for just one file.

          c                                     group 8 (not hr), mode 0644 (not 0640)

        MODES
        What each mode lets its owner, its group and all others do.

          folders 2700  owner: list, enter, add, remove; group: nothing; others: nothing; new entries get the folder's group
          folders 2750  owner: list, enter, add, remove; group: list, enter; others: nothing; new entries get the folder's group
          files 0600    owner: read, change; group: nothing; others: nothing
          files 0640    owner: read, change; group: read; others: nothing
          files 0644    owner: read, change; group: read; others: read

        """,
    }
  })
}

test "rules that say the same are listed together, and the rarest come last" with scenarios {
  with_drive(["./ 755 7", "a/ 777 7", "b/ 750 7", "c/ 750 7"], () => {
    expect run_command("d").stdout.contains("""
        ./                                    group hr, folders 0755
        each of these 2 folders:              folders 0750 (not 0755)
            b/  c/
        a/                                    folders 0777 (not 0755)

      """)
  })
}

test "rules that override different things don't say what they override" with scenarios {
  with_drive(["./ 750 7", "a/ 750 8", "a/offers/ 750 9", "offers/ 750 9"], () => {
    expect run_command("d").stdout.contains("  group 9\n      a/offers/  offers/\n")
  })
}

test "an unreadable branch is named, and gets no rule for what it holds" with scenarios {
  with_drive(["./ 750 7", "cv 640 7", "locked/ 000 7", "locked/cv 666 9"], () => {
    expect run_command("d") == CommandResult {
      exit_code: 3,
      stdout: """
        Surveyed 3 entries. The policy has 2 rules.
        Found 1 store, and compared 0 of 1 document with those at other stores.
        Places to look at: 0 reachable, 0 open to anyone, 0 perhaps reachable, 0 loose behind a closed folder.
        The survey is incomplete: 1 place couldn't be read.

        UNKNOWN
        These couldn't be read. No rule covers them, and they may hold exposed applications.

          locked/                               all that it holds: access is denied

        POLICY
        Each rule holds for its folder and all that's below it, until a deeper rule overrides it.

          ./                                    group hr, folders 0750, files 0640
          locked/                               folders 0000 (not 0750), not for what's inside

        MODES
        What each mode lets its owner, its group and all others do.

          folders 0000  owner: nothing; group: nothing; others: nothing
          folders 0750  owner: list, enter, add, remove; group: list, enter; others: nothing
          files 0640    owner: read, change; group: read; others: nothing

        """,
    }
  })
}

test "one name that can't be examined is unknown, and the rest of its folder is surveyed"
    with scenarios {
  with_drive(["./ 751 7", "a/ 751 7", "a/ann 644 7", "a/bo 666 9"], () => {
    main_host().edit_disk(disk => { disk.denied = ["d/a/bo"] })
    expect run_command("d") == CommandResult {
      exit_code: 3,
      stdout: """
        Surveyed 3 entries. The policy has 1 rule.
        Found 1 store, and compared 0 of 1 document with those at other stores.
        Places to look at: 0 reachable, 1 open to anyone, 0 perhaps reachable, 0 loose behind a closed folder.
        The survey is incomplete: 1 place couldn't be read.

        UNKNOWN
        These couldn't be read. No rule covers them, and they may hold exposed applications.

          a/bo                                  access is denied

        OPEN TO ANYONE
        These need no group at all, though they don't stand out from other stores.

          a/ann
            Anyone can read it.

        POLICY
        Each rule holds for its folder and all that's below it, until a deeper rule overrides it.

          ./                                    group hr, folders 0751, files 0644

        MODES
        What each mode lets its owner, its group and all others do.

          folders 0751  owner: list, enter, add, remove; group: list, enter; others: enter
          files 0644    owner: read, change; group: read; others: read

        """,
    }
  })
}

test "a folder's rule still holds for what's inside if just one name is unknown" with scenarios {
  with_drive(["./ 750 7", "a/ 700 7", "a/ann 600 7", "a/bo 600 7"], () => {
    main_host().edit_disk(disk => { disk.denied = ["d/a/bo"] })
    expect section_of(run_command("d").stdout, "POLICY")[1].ends_with("(not 0750), files 0600")
  })
}

test "what can't be read is listed as unknown, and the report says nothing else of it" (
  seed: u64,
  picks: List<u8>,
) with scenarios {
  drawn = draw(seed)
  drive = drawn.drive()
  entries = drive.entries
  denied = picks.first_items(3).map(pick => 1 + Int(pick) % (entries.size - 1))

  // The survey runs as the owner, who has to be able to list a folder and enter it.
  locked = List
    .filled_by(entries.size, index => index)
    .filter(index => entries[index].kind == :folder and (entries[index].mode & 0o500) != 0o500)

  with_drive(drawn.lines, () => {
    main_host().edit_disk(disk => {
      disk.denied = denied.map(index => "d/{drive.path(index).trim_suffix("/")}")
    })

    result = run_command("d --all --store-depth {drawn.store_depth}")
    if locked.has(0) {
      expect result.exit_code == 2 and result.stdout == ""
      return
    }

    var unknown = List<Text>(), seen = 0
    for index in 0..entries.size {
      path = drive.path(index)
      if folders_above(drive, index).any(above => denied.has(above) or locked.has(above)) {
        expect not result.stdout.words().has(path)
      } else if denied.has(index) {
        prefix = if entries[index].parent == 0 { "./" } else { "" }
        unknown.push(prefix + path.trim_suffix("/"))
        expect not rules_in(result.stdout).words().has(path)
      } else {
        seen += 1
        if locked.has(index) { unknown.push(path) }
      }
    }

    listed = section_of(result.stdout, "UNKNOWN").map(line => Text(line.trim().cut(' ').0))
    expect listed.sorted() == unknown.sorted()
    expect (result.exit_code == 3) == not unknown.is_empty()
    expect result.stdout.starts_with("Surveyed {seen} entr")
  })
}

fn rules_in(report: Str) -> Text {
  (section_of(report, "POLICY") + section_of(report, "EXCEPTIONS")).join("\n")
}

test "an exposure sets the exit code, at the depth where the stores are" with scenarios {
  lines: List<Text> = [
    "./ 751 7", "east/ 751 7", "east/a/ 750 7", "east/a/1 660 7", "east/b/ 750 7", "east/b/2 640 7",
  ]

  with_drive(lines, () => {
    expect run_command("d").exit_code == 0
    result = run_command("d --store-depth 2")
    expect result.exit_code == 1
    expect result.stdout.contains("Found 2 stores, and compared 2 of 2 documents")
    expect result.stdout.contains("  east/a/1\n    Anyone in hr can change it.")
    expect run_command("d --store-depth 0").exit_code == 2
  })
}

test "--all names every exposed document" with scenarios {
  with_drive(["./ 751 7", "a 644 7", "b 644 7", "c 644 7", "d 644 7"], () => {
    expect section_of(run_command("d").stdout, "OPEN TO ANYONE").last() == "      and 1 more"
    expect section_of(run_command("d --all").stdout, "OPEN TO ANYONE").last() == "      d"
  })
}

test "the groups' names can come from another file, which has to exist" with scenarios {
  with_drive(["./ 750 7"], () => {
    write_file("names", "personnel:x:7:\n")
    expect run_command("d --groups names").stdout.contains("group personnel, folders 0750\n")
    expect run_command("d --groups missing").exit_code == 2
  })
}

test "a drive that can't be surveyed gets no report" with scenarios {
  with_drive(["./ 000 7"], () => {
    expect run_command("d")
      == CommandResult { exit_code: 2, stderr: "permission-survey: \"d\": access is denied\n" }
    expect run_command("x").exit_code == 2
    expect run_command("").exit_code == 2
  })
}

test "a reader that goes away ends the tool with 141" with scenarios {
  with_drive(["./ 750 7"], () => {
    process = start_command("d")
    process.close_output()
    expect process.wait_for_exit(1m) == 141
  })
}
