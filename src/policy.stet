// Infers the fewest inherited rules that reproduce a drive's groups and modes.
//
// A folder's own group and mode say what must be in force there, so the only choice is which mode
// it hands down to files. Each entry that could do without a rule votes for the file modes that
// suit it best, from the bottom up. Each folder then hands down a winner, from the top down.
import ./drive { Drive, Entry, Group, Mode }

// What a rule sets, or what's in force at an entry.
pub data Settings { group: Group? = none, folder_mode: Mode? = none, file_mode: Mode? = none }

// A rule leaves alone whatever it doesn't set.
pub fn Settings.overridden_by(self, rule: Settings) -> Settings {
  Settings {
    group: rule.group else @group,
    folder_mode: rule.folder_mode else @folder_mode,
    file_mode: rule.file_mode else @file_mode,
  }
}

// Both lists have an item for each of the drive's entries.
pub data Policy { rules: List<Settings?>, in_force: List<Settings> }

pub fn infer(drive: Drive) -> Policy {
  favorites = favorite_file_modes(drive.entries)
  var rules = List<Settings?>(), in_force = List<Settings>()
  for index, entry in drive.entries {
    inherited = if entry.parent is some(parent) { in_force[parent] } else { Settings {} }
    rule = rule_for(entry, inherited, favorites[index])
    rules.push(if rule == Settings {} { none } else { rule })
    in_force.push(inherited.overridden_by(rule))
  }

  Policy { rules, in_force }
}

// Sets only what has to change. Of several favorites it takes the tightest, so that the loose files
// are the ones that show up as exceptions.
fn rule_for(entry: Entry, inherited: Settings, favorites: [Mode]) -> Settings {
  is_file_mode_fine = inherited.file_mode is some(mode) and favorites.has(mode)
  is_folder_mode_fine = entry.kind != :folder or inherited.folder_mode == entry.mode
  Settings {
    group: if inherited.group == entry.group { none } else { entry.group },
    folder_mode: if is_folder_mode_fine { none } else { entry.mode },
    file_mode: if is_file_mode_fine { none } else { favorites.min_by(looseness) },
  }
}

fn looseness(mode: Mode) -> (Int, Int, Int) { (mode & 0o007, mode & 0o070, mode) }

// Returns, for each entry, the file modes with which its branch needs the fewest rules. The list is
// empty if it makes no difference.
fn favorite_file_modes(entries: [Entry]) -> List<List<Mode>> {
  var votes = List.filled(entries.size, List<Mode>())
  var favorites = List.filled(entries.size, List<Mode>())
  for index, entry in reverse entries {
    favorites[index] = if entry.kind == :file { [entry.mode] } else { most_common(votes[index]) }
    if entry.parent is some(parent) and can_inherit(entry, entries[parent]) {
      votes[parent].extend(favorites[index])
    }
  }

  favorites
}

// An entry that fails this needs a rule whichever file mode it inherits, so it gets no vote.
fn can_inherit(entry: Entry, folder: Entry) -> Bool {
  entry.group == folder.group and (entry.kind != :folder or entry.mode == folder.mode)
}

fn most_common(votes: [Mode]) -> List<Mode> {
  var counts = Map<Mode, Int>(), most = 0
  for mode in votes {
    counts.increment(mode)
    most = max(most, counts[mode])
  }

  counts.keys().filter(mode => counts[mode] == most)
}
