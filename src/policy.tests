import ./samples { Seed, drive_of, grown_from }

fn rules_of(lines: [Text]) -> List<Settings?> { infer(drive_of(lines)).rules }

test "a uniform drive needs one rule" {
  expect rules_of(["./ 2750 7", "a/ 2750 7", "a/cv 640 7", "a/latest@ 777 7"])
    == [Settings { group: 7, folder_mode: 0o2750, file_mode: 0o640 }, none, none, none]
}

test "a drive without files gets no file mode" {
  expect rules_of(["./ 750 7", "a/ 750 7"]) == [Settings { group: 7, folder_mode: 0o750 }, none]
}

test "one rule for a crowded folder beats following most of the files" {
  rules =
    rules_of(["./ 750 7", "a 640 7", "b 640 7", "c/ 750 7", "c/1 644 7", "c/2 644 7", "c/3 644 7"])

  expect rules[0]?.file_mode == 0o640
  expect rules[1..] == [none, none, Settings { file_mode: 0o644 }, none, none, none]
}

test "in a tie, the looser file is the exception" {
  rules = rules_of(["./ 750 7", "a 604 7", "b 660 7"])
  expect rules[1..] == [Settings { file_mode: 0o604 }, none]
}

test "a special bit or a link's group is enough for a rule" {
  rules = rules_of(["./ 2750 7", "a/ 750 7", "b@ 777 8"])
  expect rules[1..] == [Settings { folder_mode: 0o750 }, Settings { group: 8 }]
}

// Returns the value from the nearest rule that has one, at the entry or above it.
fn nearest(drive: Drive, rules: [Settings?], index: Size, field: fn(Settings) -> Int?) -> Int? {
  var at = index
  loop {
    if rules[at] is some(rule) and field(rule) is some(value) { return value }
    at = try drive.entries[at].parent
  }
}

test "the rules reproduce every group and mode" (seeds: List<Seed>) {
  drive = grown_from(seeds)
  rules = infer(drive).rules
  for index, entry in drive.entries {
    expect nearest(drive, rules, index, rule => rule.group) == entry.group
    match entry.kind {
      :folder => expect nearest(drive, rules, index, rule => rule.folder_mode) == entry.mode
      :file => expect nearest(drive, rules, index, rule => rule.file_mode) == entry.mode
      :link => {}
    }
  }
}

// Whether rules at just these places would do. They would unless two entries that fall under the
// same one disagree.
fn are_enough(drive: Drive, has_rule: fn(Int) -> Bool) -> Bool {
  var demands = Map<(Int, Text), Int>()
  for index, entry in drive.entries {
    var at = index
    while not has_rule(at) { at = drive.entries[at].parent else return false }
    if demands.get_or_insert((at, "group"), entry.group) != entry.group { return false }
    if demands.get_or_insert((at, entry.kind.name), entry.mode) != entry.mode { return false }
  }

  true
}

test "no smaller set of places would do" (seeds: List<Seed>) {
  drive = grown_from(seeds.first_items(9))
  count = infer(drive).rules.count(rule => rule is not none)
  for places in 0..(1 << drive.entries.size) {
    if u64(places).count_ones() < count {
      expect not are_enough(drive, index => ((places >> index) & 1) == 1)
    }
  }
}
