// Infers the fewest inherited rules that reproduce a drive's groups and modes.
//
// A folder's own group and mode say what must be in force there, so the only choice is which mode
// it hands down to files. Each entry that could do without a rule votes for the file modes that
// suit it best, from the bottom up. Each folder then hands down a winner, from the top down.
import ./drive { Drive, Entry, Group, Mode, is_tree }

part proofs/policy

// What a rule sets, or what's in force at an entry.
pub data Settings { group: Group? = none, folder_mode: Mode? = none, file_mode: Mode? = none }

// A rule leaves alone whatever it doesn't set.
pub fn Settings.overridden_by(self, rule: Settings) -> Settings {
  Settings {
    group: rule.group else @group,
    folder_mode: rule.folder_mode else @folder_mode,
    file_mode: rule.file_mode else @file_mode,
  }
}

// Both lists have an item for each of the drive's entries.
pub data Policy { rules: List<Settings?>, in_force: List<Settings> }

// What's in force at an entry: each setting is from the nearest rule that has it, there or above.
pub spec fn applied(entries: [Entry], rules: [Settings?], index: Int) -> Settings {
  decreases index

  entry = entries.get(index) else return Settings {}
  above = if entry.parent is some(parent) and parent < index {
    applied(entries, rules, parent)
  } else {
    Settings {}
  }

  if index >= rules.size { return above }
  rule = rules[index] else return above
  Settings {
    group: if rule.group is none { above.group } else { rule.group },
    folder_mode: if rule.folder_mode is none { above.folder_mode } else { rule.folder_mode },
    file_mode: if rule.file_mode is none { above.file_mode } else { rule.file_mode },
  }
}

pub spec fn describes(settings: Settings, entry: Entry) -> Bool {
  settings.group == entry.group and match entry.kind {
    :folder => settings.folder_mode == entry.mode
    :file => settings.file_mode == entry.mode
    :link => true
  }
}

pub spec fn reproduces(entries: [Entry], rules: [Settings?]) -> Bool {
  rules.size == entries.size
    and every index in 0..entries.size { describes(applied(entries, rules, index), entries[index]) }
}

spec fn changes_all(rule: Settings, inherited: Settings) -> Bool {
  (rule.group is none or rule.group != inherited.group)
    and (rule.folder_mode is none or rule.folder_mode != inherited.folder_mode)
    and (rule.file_mode is none or rule.file_mode != inherited.file_mode)
}

pub fn infer(drive: Drive) -> Policy {
  // Applying the rules gives every entry the group and mode that it was seen with.
  claim reproduces(drive.entries, result.rules)

  // The report says what a rule overrides, and takes that from `in_force`.
  claim result.in_force.size == drive.entries.size
  claim every index in 0..drive.entries.size {
    result.in_force[index] == applied(drive.entries, result.rules, index)
  }

  // A rule only sets what would otherwise be different.
  claim every index in 0..drive.entries.size {
    if result.rules[index] is some(rule) and drive.entries[index].parent is some(parent) {
      changes_all(rule, result.in_force[parent])
    }
  }

  // A folder in which nothing was seen gets no rule for the files that it may hold.
  claim every index in 0..drive.entries.size {
    if drive.entries[index].kind == :folder and drive.entries.all(entry => entry.parent != index) {
      result.rules[index]?.file_mode is none
    }
  }

  // No policy with fewer rules reproduces them.
  claim every other: List<Settings?> {
    if reproduces(drive.entries, other) {
      result.rules.count(rule => rule is not none) <= other.count(rule => rule is not none)
    }
  }

  favorites = favorite_file_modes(drive.entries)
  var rules = List<Settings?>(), in_force = List<Settings>()
  for index, entry in drive.entries {
    invariant rules.size == index and in_force.size == index
    invariant every at in 0..index { is_settled(drive.entries, favorites, rules, in_force, at) }

    inherited = if entry.parent is some(parent) { in_force[parent] } else { Settings {} }
    rule = rule_for(entry, inherited, favorites[index])
    rules.push(if rule == Settings {} { none } else { rule })
    in_force.push(inherited.overridden_by(rule))
  }

  proof is_best(drive.entries, favorites, rules, in_force)
  Policy { rules, in_force }
}

// Sets only what has to change. Of several favorites it takes the tightest, so that the loose files
// are the ones that show up as exceptions.
fn rule_for(entry: Entry, inherited: Settings, favorites: [Mode]) -> Settings {
  is_file_mode_fine = inherited.file_mode is some(mode) and favorites.has(mode)
  is_folder_mode_fine = entry.kind != :folder or inherited.folder_mode == entry.mode
  Settings {
    group: if inherited.group == entry.group { none } else { entry.group },
    folder_mode: if is_folder_mode_fine { none } else { entry.mode },
    file_mode: if is_file_mode_fine { none } else { favorites.min_by(looseness) },
  }
}

fn looseness(mode: Mode) -> (Int, Int, Int) { (mode & 0o007, mode & 0o070, mode) }

// Returns, for each entry, the file modes with which its branch needs the fewest rules. The list is
// empty if it makes no difference.
fn favorite_file_modes(entries: [Entry]) -> List<List<Mode>> {
  proved require is_tree(entries)
  claim are_favorites(entries, result, 0)

  var votes = List.filled(entries.size, List<Mode>())
  var favorites = List.filled(entries.size, List<Mode>())
  for index, entry in reverse entries {
    // The entries that are done have their favorites, and have cast their votes.
    invariant are_favorites(entries, favorites, index)
    invariant every folder in 0..index {
      every mode: Mode {
        votes[folder].count_of(mode) == support(entries, favorites, folder, mode, index)
      }
    }

    spec before = favorites
    favorites[index] = if entry.kind == :file { [entry.mode] } else { most_common(votes[index]) }
    proof later_votes_stand(entries, before, favorites, index)
    if entry.parent is some(parent) and can_inherit(entry, entries[parent]) {
      votes[parent].extend(favorites[index])
    }
  }

  favorites
}

// An entry that fails this needs a rule whichever file mode it inherits, so it gets no vote.
fn can_inherit(entry: Entry, folder: Entry) -> Bool {
  entry.group == folder.group and (entry.kind != :folder or entry.mode == folder.mode)
}

fn most_common(votes: [Mode]) -> List<Mode> {
  claim every mode: Mode { result.count_of(mode) <= 1 }
  claim result.is_empty() == votes.is_empty()
  claim every winner in result {
    votes.has(winner) and every mode: Mode {
      votes.count_of(mode) + (if result.has(mode) { 0 } else { 1 }) <= votes.count_of(winner)
    }
  }

  var counts = Map<Mode, Int>(), most = 0
  for at, mode in votes {
    invariant every each: Mode { (counts.get(each) else 0) == votes[..at].count_of(each) }
    invariant every _, count in counts { 1 <= count <= most }
    invariant if at == 0 {
      most == 0
    } else {
      any _, count in counts { count == most }
    }

    counts.increment(mode)
    most = max(most, counts[mode])
  }

  counts.keys().filter(mode => counts[mode] == most)
}
