// What a survey saw on a drive. An entry is known by its index, and comes after its folder.

pub type Mode = Int where 0 <= it <= 0o7777
pub type Group = Int

// Pipes, sockets and devices count as files. Linux ignores a symbolic link's mode.
pub type Kind = folder | file | link

pub data Entry {
  name: Text,
  parent: Size?,  // none for the drive's own folder
  kind: Kind,
  group: Group,
  mode: Mode,
  has_other_names: Bool = false,  // it's a file with several hard links
}

// Something that couldn't be read: one name in a folder, or all that the folder holds.
pub data Gap { folder: Size, name: Text?, reason: Text }

pub type Drive {
  pub readonly entries: List<Entry> = [],
  pub gaps: List<Gap> = [],
  pub acl_folders: Set<Size> = Set(),  // those that have an access control list, or may have
}
  claim is_tree(@entries)

pub spec fn is_tree(entries: [Entry]) -> Bool {
  every index in 0..entries.size {
    if entries[index].parent is some(parent) { parent < index and entries[parent].kind == :folder }
  }
}

// Whether an entry is somewhere below a folder.
pub spec fn is_below(entries: [Entry], index: Int, folder: Int) -> Bool {
  decreases index
  claim if result { 0 <= folder < index < entries.size }

  parent = entries.get(index)?.parent else return false
  parent < index and (parent == folder or is_below(entries, parent, folder))
}

pub fn Drive.new() -> Drive { Drive {} }

// Returns the new entry's index.
pub fn Drive.add(edit self, take entry: Entry) -> Size {
  require if entry.parent is some(parent) {
    parent < @entries.size and @entries[parent].kind == :folder
  }

  @entries.push(entry)
  @entries.size - 1
}

// Returns the path from the drive's own folder, which is "./". A folder's path ends in a slash.
pub fn Drive.path(self, index: Size) -> Text {
  var names = List<Str>(), at = index
  while @entries[at].parent is some(parent) {
    names.push(@entries[at].name)
    at = parent
  }

  if names.is_empty() { return "./" }
  names.reverse()
  names.join("/") + if @entries[index].kind == :folder { "/" } else { "" }
}
