import ./draws { draw }
import ./drive { Entry }
import ./kernel_model {
  folders_in_the_way, let_in_by_mode, let_through, may_be_open, members_of, really_let_in,
}
import ./matching
import ./peers_model
import ./samples { Seed, drive_with_files, grown_from }

// Returns the findings on three alike stores, after some changes.
fn findings_after(changes: [Text]) -> List<Text> {
  paths: List<Text> = ["a/25/ann", "a/25/bo", "b/25/cy", "b/25/di", "c/25/ed", "c/25/flo"]
  drive = drive_with_files(paths, changes)
  var lines = List<Text>()
  for index, findings in find_exposures(drive, matching.match_stores(drive, 1)) {
    for finding in findings {
      verdict = match finding.verdict {
        :reachable(lacks) => "lacks {lacks}"
        :behind(folder) => "behind {drive.path(folder)}"
        :unsure(:acl(folder)) => "unsure acl {drive.path(folder)}"
        :unsure(:other_names) => "unsure other_names"
        :public => "public"
      }

      lines.push("{drive.path(index)} {finding.way} {finding.audience.inside} {verdict}")
    }
  }

  lines
}

test "alike stores have no findings, and nor does a tighter one" {
  expect findings_after([]) == []
  expect findings_after(["a/25/ 700 1", "b/25/cy 600 1"]) == []
}

test "a loose file is reachable only if all its folders are open" {
  expect findings_after(["a/25/ann 644 1"]) == ["a/25/ann read [] behind a/25/"]
  expect findings_after(["a/25/ann 644 1", "a/25/ 751 1"]) == ["a/25/ann read [] behind a/"]
  expect findings_after(["a/25/ann 644 1", "a/25/ 751 1", "a/ 751 1"])
    == ["a/25/ann read [] lacks group(1)"]
  expect findings_after(["a/25/ann 644 1", "a/25/ 751 1", "a/ 751 1", "./ 750 1"])
    == ["a/25/ann read [] behind ./"]
}

test "a mode that lets anyone in is loose unless most other stores share it" {
  expect findings_after(["a/25/ann 644 1", "b/25/cy 644 1"])
    == ["a/25/ann read [] behind a/25/", "b/25/cy read [] behind b/25/"]
  expect findings_after(["./ 750 1", "memo 644 1"]) == ["memo read [] behind ./"]
  all_loose: List<Text> = ["a/25/ann", "a/25/bo", "b/25/cy", "b/25/di", "c/25/ed", "c/25/flo"]
  expect findings_after(all_loose.map(path => "{path} 644 1")) == []
}

test "a folder that admits the group doesn't make up for a mode that lets the group write" {
  expect findings_after(["a/25/ann 666 1"])
    == ["a/25/ann read [] behind a/25/", "a/25/ann change [1] lacks owner_only"]
}

test "the same mode with another group is an exposure" {
  expect findings_after(["a/25/ann 640 2"]) == ["a/25/ann read [2] behind a/25/"]
  expect findings_after(["a/25/ann 640 2", "a/25/ 751 1", "a/ 751 1"])
    == ["a/25/ann read [2] lacks group(1)"]
}

test "an open folder exposes tight files to removal, and gives away their names" {
  expect findings_after(["a/25/ 777 1", "a/ 751 1"]) == [
    "a/25/ann remove [] lacks owner_only",
    "a/25/ann list [] lacks group(1)",
    "a/25/bo remove [] lacks owner_only",
    "a/25/bo list [] lacks group(1)",
  ]
}

test "a public document is reported even if its peers are too, or it has none" {
  changes = ["a", "b", "c"].flat_map(store => {
    ["{store}/ 751 1", "{store}/25/ 751 1", "{store}/25/poster 644 1"]
  })

  expect findings_after(changes) == ["a", "b", "c"].map(store => "{store}/25/poster read [] public")
  expect findings_after(["./ 751 1", "memo 644 1"]) == ["memo read [] public"]
}

test "a mode that lets anyone in is a doubt if there's a hard link, even if it's the norm" {
  others: List<Text> = ["a/25/bo", "b/25/cy", "b/25/di", "c/25/ed", "c/25/flo"]
  expect findings_after(others.map(path => "{path} 644 1") + ["a/25/ann 644 1 linked"])
    == ["a/25/ann read [] unsure other_names"]
  expect findings_after(others.map(path => "{path} 666 1") + ["a/25/ann 666 1 linked"])
    == ["a/25/ann read [] unsure other_names", "a/25/ann change [] unsure other_names"]
  expect findings_after(["a/25/ann 640 1 linked"]) == []
}

test "of two folders that only close together, the one with the list is named" {
  peers = ["b/25/cy", "b/25/di", "c/25/ed", "c/25/flo"].map(path => "{path} 600 1")
  expect findings_after(peers + ["a/25/bo 600 1", "a/25/ann 644 1", "a/25/ 750 1 acl", "a/ 705 1"])
    == ["a/25/ann read [] unsure acl a/25/"]
}

test "a file is only safe behind the folder that makes up for all that its mode lacks" {
  // Two of the three peers keep to group 1, and two to group 2, since a closed one counts for both.
  peers: List<Text> = [
    "b/25/cy 600 1", "b/25/di 600 1", "d/ 750 1", "d/25/ 750 1", "d/25/gus 640 2",
  ]
  ours: List<Text> = ["a/25/ann 644 1", "a/25/bo 600 1"]
  expect findings_after(peers + ours + ["a/ 750 2"])[0] == "a/25/ann read [] behind a/"
  expect findings_after(peers + ours + ["a/ 750 2 acl"])[0] == "a/25/ann read [] unsure acl a/"
}

fn expect_kernel_agrees(drive: Drive, store_depth: Int) {
  for index, findings in find_exposures(drive, matching.match_stores(drive, store_depth)) {
    if drive.entries[index].kind != :file {
      expect findings == []
      continue
    }

    for way in Way.all {
      found = findings.filter(finding => finding.way == way)
      expect found.size <= 1
      expect_finding_agrees(drive, index, way, found.first())
    }
  }
}

fn expect_finding_agrees(drive: Drive, document: Size, way: Way, found: Finding?) {
  by_mode = let_in_by_mode(drive, way, document)
  real = really_let_in(drive, way, document)
  is_linked = way is :read | :change and drive.entries[document].has_other_names
  if real.has([]) { expect found?.verdict is some(:public | :reachable(_)) }
  if is_linked and by_mode.has([]) { expect found is not none }

  finding = found else return
  if finding.verdict is :public | :reachable(_) {
    expect members_of(finding.audience) == real and not real.is_empty()
  } else {
    expect members_of(finding.audience) == by_mode and real.size < by_mode.size
    expect (finding.verdict == :unsure(:other_names)) == is_linked
  }

  in_the_way = folders_in_the_way(drive, way, document)
  if finding.verdict is :unsure(:acl(folder)) {
    expect in_the_way.has(folder) and may_be_open(drive, folder)
  }

  if finding.verdict is :behind(folder) {
    expect in_the_way.has(folder) and not may_be_open(drive, folder)
    expect let_through(drive, by_mode, [folder]).size < by_mode.size
    sure = in_the_way.filter(each => each >= folder and not may_be_open(drive, each))
    expect not let_through(drive, by_mode, sure).has([])
  }
}

type Bits = Int where 0 <= it <= 7

test "verdicts agree with the kernel's rule, for any modes" (seeds: List<(Seed, Bits, Bits)>) {
  var drive = Drive.new()
  for index, entry in grown_from(seeds.map(seed => seed.0)).entries {
    mode = if index == 0 { 0o755 } else { 0o700 + seeds[index - 1].1 * 8 + seeds[index - 1].2 }
    _ = drive.add(Entry { ..entry, mode })
  }

  expect_kernel_agrees(drive, 1)
}

test "verdicts agree with the kernel's rule, on hiring drives" (seed: u64) {
  drawn = draw(seed)
  expect_kernel_agrees(drawn.drive(), drawn.store_depth)
}

table are_as_strong(first: Protection, second: Protection) -> Bool {
  :group(_)        | :group(_)        => true
  :group_or_own(_) | :group_or_own(_) => true
  _                | _                => first == second
}

fn expect_model_agrees(drive: Drive, store_depth: Int) {
  located = peers_model.locate(drive, store_depth)
  for index, findings in find_exposures(drive, matching.match_stores(drive, store_depth)) {
    if drive.entries[index].kind != :file { continue }
    for way in Way.all {
      verdict = findings.first_where(finding => finding.way == way)?.verdict
      match peers_model.expected_verdict(drive, located, index, way) {
        :fine => expect verdict is none
        :reachable(lacking) => {
          expect verdict is some(:reachable(lacks))
            and lacking.has(lacks)
            and are_as_strong(lacks, lacking[0])
        }
        :public => expect verdict == :public
        :linked => expect verdict == :unsure(:other_names)
        :acl => expect verdict is some(:unsure(:acl(_)))
        :behind(folder) => expect verdict == :behind(folder)
      }
    }
  }
}

test "every verdict is the one that the plain model gives" (seed: u64) {
  drawn = draw(seed)
  expect_model_agrees(drawn.drive(), drawn.store_depth)
}

test "the model agrees on drives with more stores" {
  drawn = draw(u64(each(0..8)), max_stores: 25)
  expect_model_agrees(drawn.drive(), drawn.store_depth)
}

// Otherwise the tests on drawn drives could pass without trying much.
test "the drawn drives have every verdict for every way" {
  var seen = Set<Text>()
  for seed in 0..300 {
    drawn = draw(u64(seed))
    drive = drawn.drive()
    for findings in find_exposures(drive, matching.match_stores(drive, drawn.store_depth)) {
      for finding in findings { seen.add("{finding.way} {kind_of(finding.verdict)}") }
    }
  }

  for way in Way.all {
    for kind in ["reachable", "public", "behind", "acl"] { expect seen.has("{way} {kind}") }
  }

  expect seen.has("read linked") and seen.has("change linked")
}

table kind_of(verdict: Verdict) -> Str {
  :reachable(_)         => "reachable"
  :public               => "public"
  :behind(_)            => "behind"
  :unsure(:acl(_))      => "acl"
  :unsure(:other_names) => "linked"
}
