// What a survey saw on a drive. An entry is known by its index, and comes after its folder.

pub type Mode = Int where 0 <= it <= 0o7777
pub type Group = Int

// Pipes, sockets and devices count as files. Linux ignores a symbolic link's mode.
pub type Kind = folder | file | link

pub data Entry {
  name: Text,
  parent: Size?,  // none for the drive's own folder
  kind: Kind,
  group: Group,
  mode: Mode,
}

pub type Drive { pub readonly entries: List<Entry> = [] }
  claim is_tree(@entries)

pub spec fn is_tree(entries: [Entry]) -> Bool {
  every index in 0..entries.size {
    if entries[index].parent is some(parent) { parent < index and entries[parent].kind == :folder }
  }
}

pub fn Drive.new() -> Drive { Drive {} }

// Returns the new entry's index.
pub fn Drive.add(edit self, take entry: Entry) -> Size {
  require if entry.parent is some(parent) {
    parent < @entries.size and @entries[parent].kind == :folder
  }

  @entries.push(entry)
  @entries.size - 1
}
