// Why the inferred policy is exact, and why no other is shorter.
//
// Compare it with any rival, entry by entry. Where ours has a rule and the rival hasn't, the rival
// either gave that entry a file mode that it voted for, or hands down one that gets fewer votes
// than ours. Counted by voter or by folder, the votes come to the same, so those gains cancel.
part of policy

// Whether an entry votes for its folder to hand down this file mode.
spec fn votes_for(entries: [Entry], favorites: [List<Mode>], voter: Int, mode: Mode?) -> Bool {
  0 <= voter < entries.size
    and voter < favorites.size
    and entries[voter].parent is some(parent)
    and parent < voter
    and can_inherit(entries[voter], entries[parent])
    and mode is some(bits)
    and favorites[voter].has(bits)
}

// The votes for a mode in one folder, from the entries at `from` and after.
spec fn support(
  entries: [Entry],
  favorites: [List<Mode>],
  folder: Int,
  mode: Mode?,
  from: Int,
) -> Int {
  decreases entries.size - from
  claim result >= 0

  if from < 0 or from >= entries.size { return 0 }
  is_vote = entries[from].parent is some(parent)
    and parent == folder
    and votes_for(entries, favorites, from, mode)
  support(entries, favorites, folder, mode, from + 1) + if is_vote { 1 } else { 0 }
}

// Whether an entry's favorites are the modes with the most votes, or a file's own mode.
spec fn has_favorites(entries: [Entry], favorites: [List<Mode>], at: Int) -> Bool {
  if not (0 <= at < entries.size and at < favorites.size) { return false }
  if entries[at].kind == :file { return favorites[at] == [entries[at].mode] }
  if favorites[at].is_empty() {
    return every mode: Mode { support(entries, favorites, at, mode, at + 1) == 0 }
  }

  every winner in favorites[at] {
    support(entries, favorites, at, winner, at + 1) > 0 and every mode: Mode {
      support(entries, favorites, at, mode, at + 1) + (if favorites[at].has(mode) { 0 } else { 1 })
        <= support(entries, favorites, at, winner, at + 1)
    }
  }
}

spec fn are_favorites(entries: [Entry], favorites: [List<Mode>], from: Int) -> Bool {
  favorites.size == entries.size
    and every at in from..entries.size { has_favorites(entries, favorites, at) }
}

// Setting one entry's favorites changes nothing about the entries after it.
proof fn later_votes_stand(entries: [Entry], a: [List<Mode>], b: [List<Mode>], index: Int) {
  require a.size == b.size, 0 <= index < a.size, every at in index + 1..a.size { a[at] == b[at] }
  require are_favorites(entries, a, index + 1)
  claim are_favorites(entries, b, index + 1)
  claim every folder in 0..entries.size {
    every mode: Mode {
      support(entries, a, folder, mode, index + 1) == support(entries, b, folder, mode, index + 1)
    }
  }
}

// Whether an entry has the rule that `infer` gives it.
spec fn is_settled(
  entries: [Entry],
  favorites: [List<Mode>],
  rules: [Settings?],
  in_force: [Settings],
  at: Int,
) -> Bool {
  if not (0 <= at < min(min(entries.size, favorites.size), min(rules.size, in_force.size))) {
    return false
  }

  inherited = if entries[at].parent is some(parent) and parent < at {
    in_force[parent]
  } else {
    Settings {}
  }

  rule = rule_for(entries[at], inherited, favorites[at])
  in_force[at] == inherited.overridden_by(rule)
    and rules[at] == if rule == Settings {} { none } else { rule }
}

spec fn is_inferred(
  entries: [Entry],
  favorites: [List<Mode>],
  rules: [Settings?],
  in_force: [Settings],
) -> Bool {
  is_tree(entries)
    and are_favorites(entries, favorites, 0)
    and rules.size == entries.size
    and in_force.size == entries.size
    and every at in 0..entries.size { is_settled(entries, favorites, rules, in_force, at) }
}

proof fn is_exact(
  entries: [Entry],
  favorites: [List<Mode>],
  rules: [Settings?],
  in_force: [Settings],
  at: Int,
) {
  require is_inferred(entries, favorites, rules, in_force), 0 <= at < entries.size
  decreases at
  claim applied(entries, rules, at) == in_force[at] and describes(in_force[at], entries[at])

  if entries[at].parent is some(parent) { is_exact(entries, favorites, rules, in_force, parent) }
}

// Only a folder's own entries vote in it, and they come after it.
proof fn no_early_votes(
  entries: [Entry],
  favorites: [List<Mode>],
  folder: Int,
  mode: Mode?,
  from: Int,
) {
  require 0 <= from <= folder + 1
  decreases folder + 1 - from
  claim support(entries, favorites, folder, mode, from)
    == support(entries, favorites, folder, mode, folder + 1)

  if from <= folder { no_early_votes(entries, favorites, folder, mode, from + 1) }
}

proof fn no_votes(entries: [Entry], favorites: [List<Mode>], folder: Size, mode: Mode?, from: Int) {
  require mode is none or entries.all(entry => entry.parent != folder)
  decreases entries.size - from
  claim support(entries, favorites, folder, mode, from) == 0

  if 0 <= from < entries.size { no_votes(entries, favorites, folder, mode, from + 1) }
}

spec fn handed_down(entries: [Entry], rules: [Settings?], at: Int) -> Mode? {
  applied(entries, rules, at).file_mode
}

// 1 if an entry inherits a file mode that it voted for.
spec fn pleased(entries: [Entry], favorites: [List<Mode>], rules: [Settings?], at: Int) -> Int {
  parent = entries.get(at)?.parent else return 0
  if votes_for(entries, favorites, at, handed_down(entries, rules, parent)) { 1 } else { 0 }
}

// The votes that a policy wins, counted by voter.
spec fn by_voter(entries: [Entry], favorites: [List<Mode>], rules: [Settings?], from: Int) -> Int {
  decreases entries.size - from

  if from >= entries.size { return 0 }
  pleased(entries, favorites, rules, from) + by_voter(entries, favorites, rules, from + 1)
}

// The same, counted by folder, in the folders before `end`.
spec fn by_folder(
  entries: [Entry],
  favorites: [List<Mode>],
  rules: [Settings?],
  end: Int,
  from: Int,
) -> Int {
  decreases end

  if end <= 0 { return 0 }
  by_folder(entries, favorites, rules, end - 1, from)
    + support(entries, favorites, end - 1, handed_down(entries, rules, end - 1), from)
}

proof fn one_voter(
  entries: [Entry],
  favorites: [List<Mode>],
  rules: [Settings?],
  end: Int,
  from: Int,
) {
  require 0 <= from <= entries.size
  decreases end
  claim by_folder(entries, favorites, rules, end, from)
    == if from == entries.size {
      0
    } else {
      by_folder(entries, favorites, rules, end, from + 1)
        + if entries[from].parent is some(parent) and parent < end {
          pleased(entries, favorites, rules, from)
        } else {
          0
        }
    }

  if end > 0 { one_voter(entries, favorites, rules, end - 1, from) }
}

proof fn counts_agree(entries: [Entry], favorites: [List<Mode>], rules: [Settings?], from: Int) {
  require 0 <= from <= entries.size
  decreases entries.size - from
  claim by_folder(entries, favorites, rules, entries.size, from)
    == by_voter(entries, favorites, rules, from)

  one_voter(entries, favorites, rules, entries.size, from)
  if from < entries.size { counts_agree(entries, favorites, rules, from + 1) }
}

// An entry's part in the comparison, under one policy.
spec fn score(entries: [Entry], favorites: [List<Mode>], rules: [Settings?], at: Int) -> Int {
  has_rule = 0 <= at < rules.size and rules[at] is not none
  (if has_rule { 1 } else { 0 })
    + pleased(entries, favorites, rules, at)
    - support(entries, favorites, at, handed_down(entries, rules, at), 0)
}

proof fn wins_at(
  entries: [Entry],
  favorites: [List<Mode>],
  rules: [Settings?],
  in_force: [Settings],
  rival: [Settings?],
  at: Size,
) {
  require is_inferred(entries, favorites, rules, in_force),
    reproduces(entries, rival),
    at < entries.size
  claim score(entries, favorites, rules, at) <= score(entries, favorites, rival, at)

  ours = handed_down(entries, rules, at)
  theirs = handed_down(entries, rival, at)
  is_exact(entries, favorites, rules, in_force, at)
  prove is_settled(entries, favorites, rules, in_force, at)
    and has_favorites(entries, favorites, at)
  prove describes(applied(entries, rival, at), entries[at])

  no_early_votes(entries, favorites, at, ours, 0)
  no_early_votes(entries, favorites, at, theirs, 0)
  no_votes(entries, favorites, at, none, 0)
  is_loser = not favorites[at].is_empty() and not (theirs is some(mode) and favorites[at].has(mode))
  prove support(entries, favorites, at, theirs, 0) + (if is_loser { 1 } else { 0 })
    <= support(entries, favorites, at, ours, 0)
}

spec fn total_score(
  entries: [Entry],
  favorites: [List<Mode>],
  rules: [Settings?],
  end: Int,
) -> Int {
  if not (0 <= end <= rules.size) { return 0 }
  rules[..end].count(rule => rule is not none)
    + by_voter(entries, favorites, rules, 0)
    - by_voter(entries, favorites, rules, end)
    - by_folder(entries, favorites, rules, end, 0)
}

proof fn wins_up_to(
  entries: [Entry],
  favorites: [List<Mode>],
  rules: [Settings?],
  in_force: [Settings],
  rival: [Settings?],
  end: Int,
) {
  require is_inferred(entries, favorites, rules, in_force),
    reproduces(entries, rival),
    0 <= end <= entries.size
  decreases end
  claim total_score(entries, favorites, rules, end) <= total_score(entries, favorites, rival, end)

  if end > 0 {
    wins_up_to(entries, favorites, rules, in_force, rival, end - 1)
    wins_at(entries, favorites, rules, in_force, rival, end - 1)
  }
}

proof fn is_best(
  entries: [Entry],
  favorites: [List<Mode>],
  rules: [Settings?],
  in_force: [Settings],
) {
  require is_inferred(entries, favorites, rules, in_force)
  claim reproduces(entries, rules)
  claim every index in 0..entries.size { in_force[index] == applied(entries, rules, index) } by {
    is_exact(entries, favorites, rules, in_force, index)
  }

  claim every index in 0..entries.size {
    if entries[index].kind == :folder and entries.all(entry => entry.parent != index) {
      rules[index]?.file_mode is none
    }
  } by {
    prove is_settled(entries, favorites, rules, in_force, index)
      and has_favorites(entries, favorites, index)
  }

  claim every rival: List<Settings?> {
    if reproduces(entries, rival) {
      rules.count(rule => rule is not none) <= rival.count(rule => rule is not none)
    }
  } by {
    if reproduces(entries, rival) {
      wins_up_to(entries, favorites, rules, in_force, rival, entries.size)
      counts_agree(entries, favorites, rules, 0)
      counts_agree(entries, favorites, rival, 0)
    }
  }
}
