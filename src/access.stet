// Who can do what to a document, by the modes on it and on the folders above it. This is about
// accounts other than root and the owners, who can change a mode whenever they like.
import ./drive { Drive, Entry, Group }

// A set of accounts, by the groups that they must and mustn't be in. Linux gives a group's members
// the group's bits even if others have more, so a mode such as 0705 shuts one group out.
pub type Audience {
  pub readonly is_nobody: Bool = false,
  pub readonly inside: List<Group> = [],
  pub readonly outside: List<Group> = [],
}
  // Unless it's nobody, some account could be in it.
  claim @is_nobody or @admits(@inside)

pub spec fn Audience.admits(self, groups: [Group]) -> Bool {
  not @is_nobody
    and @inside.all(group => groups.has(group))
    and @outside.all(group => not groups.has(group))
}

pub fn Audience.everyone() -> Audience { Audience {} }
pub fn Audience.nobody() -> Audience { Audience { is_nobody: true } }

// Whether an account needs no group at all.
pub fn Audience.is_public(self) -> Bool { not @is_nobody and @inside.is_empty() }

// The bits that a class of users needs.
pub table Right | group_bits: Int | other_bits: Int {
  read          | 0o040           | 0o004
  write         | 0o020           | 0o002
  enter         | 0o010           | 0o001
  remove        | 0o030           | 0o003
}

// The kernel's rule for one entry, and an account that's in these groups.
pub spec fn permits(entry: Entry, groups: [Group], right: Right) -> Bool {
  bits = if groups.has(entry.group) { entry.mode / 8 % 8 } else { entry.mode % 8 }
  match right {
    :read => bits >= 4
    :write => bits % 4 >= 2
    :enter => bits % 2 == 1
    :remove => bits % 4 == 3 and entry.mode / 0o1000 % 2 == 0
  }
}

// Whether the account may enter every folder above an entry.
pub spec fn can_get_to(entries: [Entry], groups: [Group], index: Int) -> Bool {
  decreases index

  parent = entries.get(index)?.parent else return true
  parent < index
    and permits(entries[parent], groups, :enter)
    and can_get_to(entries, groups, parent)
}

pub spec fn has_right(entries: [Entry], groups: [Group], index: Int, right: Right) -> Bool {
  0 <= index < entries.size
    and permits(entries[index], groups, right)
    and can_get_to(entries, groups, index)
}

// Returns those of this audience who also have a right on `entry`.
pub fn Audience.narrowed(take self, entry: Entry, right: Right) -> Audience {
  claim every groups: List<Group> {
    result.admits(groups) == ((old self).admits(groups) and permits(entry, groups, right))
  }

  is_sticky = (entry.mode & 0o1000) != 0
  if @is_nobody or (right == :remove and is_sticky) { return Audience.nobody() }

  lets_members = (entry.mode & right.group_bits) == right.group_bits
  lets_others = (entry.mode & right.other_bits) == right.other_bits
  if not lets_others { @inside.push_unique(entry.group) }
  if not lets_members { @outside.push_unique(entry.group) }
  if @inside.has(entry.group) and @outside.has(entry.group) { Audience.nobody() } else { self }
}

// The ways in which a document can be exposed. Two of them depend on its folder's mode alone.
pub table Way | right: Right | is_by_folder: Bool {
  read        | :read        | false
  change      | :write       | false
  remove      | :remove      | true
  list        | :read        | true
}

// Returns the entry whose mode grants this way to a document.
pub fn Way.subject(self, drive: Drive, document: Size) -> Size {
  if not @is_by_folder { return document }
  drive.entries[document].parent else panic("a document is in a folder")
}

// Returns who would have the right if no folder stood in the way.
pub fn audience_by_mode(entry: Entry, right: Right) -> Audience {
  Audience.everyone().narrowed(entry, right)
}

// For each folder, who can get into it from the top of the drive.
pub type Routes { entrants: List<Audience> }

pub spec fn Routes.are_for(self, entries: [Entry]) -> Bool {
  @entrants.size == entries.size and are_entrants(@entrants, entries)
}

spec fn are_entrants(entrants: [Audience], entries: [Entry]) -> Bool {
  every index in 0..min(entrants.size, entries.size) {
    entries[index].kind != :folder or every groups: List<Group> {
      entrants[index].admits(groups) == has_right(entries, groups, index, :enter)
    }
  }
}

pub fn Routes.of(drive: Drive) -> Routes {
  claim result.are_for(drive.entries)

  var entrants = List<Audience>()
  for index, entry in drive.entries {
    invariant entrants.size == index and are_entrants(entrants, drive.entries)

    entrants.push(
      if entry.kind == :folder {
        arrivals(entrants, entry).narrowed(entry, :enter)
      } else {
        Audience.nobody()
      }
    )
  }

  Routes { entrants }
}

fn arrivals(entrants: [Audience], entry: Entry) -> Audience {
  if entry.parent is some(parent) { entrants[parent] } else { Audience.everyone() }
}

// Returns who really has the right, given the folders above the entry.
pub fn Routes.audience(self, drive: Drive, index: Size, right: Right) -> Audience {
  proved require @are_for(drive.entries)
  claim every groups: List<Group> {
    result.admits(groups) == has_right(drive.entries, groups, index, right)
  }

  entry = drive.entries[index]
  arrivals(@entrants, entry).narrowed(entry, right)
}
