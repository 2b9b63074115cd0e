// Drives for tests to survey.
import ./drive { Drive, Entry, Kind }

// Builds a drive from lines such as "a/b/ 2750 10" and "a/b/cv 640 10", which give a path, a mode
// and a group. The first is for "./". A folder's path ends in a slash, and a link's in @. A
// file's line may end in "linked" if it has a hard link, and a folder's in "acl" if it has a list.
pub fn drive_of(lines: [Text]) -> Drive {
  var drive = Drive.new(), folders = Map<Text, Size>()
  for line in lines {
    [listed, mode, group, ..] = line.words().list() else panic("bad line: {line}")
    kind: Kind = match listed.bytes.last() {
      some('/') => :folder
      some('@') => :link
      else => :file
    }

    path = listed.trim_chars(ascii_set("/@"))
    (before, after) = path.cut_last('/')
    folders[path] = drive.add(Entry {
      name: after else before,
      parent: if path == "." {
        none
      } else {
        folders[if after is none { "." } else { before }]
      },
      kind,
      group: group.to_int() else panic("bad group: {line}"),
      mode: mode.parse_digits(8) else panic("bad mode: {line}"),
      has_other_names: line.ends_with(" linked"),
    })

    if line.ends_with(" acl") { drive.acl_folders.add(folders[path]) }
  }

  drive
}

// Builds a drive with these files, and the folders that they need. All are in group 1, and the
// modes are 0755 for the top, 0750 for other folders and 0640 for files, but for the lines in
// `changes`.
pub fn drive_with_files(paths: [Text], changes: [Text] = []) -> Drive {
  var lines = Map<Text, Text>()
  lines["./"] = "./ 755 1"
  for path in paths {
    for at, byte in path.bytes {
      if byte == '/' { lines[path[..at + 1]] = "{path[..at + 1]} 750 1" }
    }

    lines[path] = "{path} 640 1"
  }

  for line in changes { lines[line.cut(' ').0] = line }
  drive_of(lines.values())
}

pub type Choice = Int where 0 <= it <= 2

// One entry of a generated drive. It has few values, so that entries often agree.
pub data Seed { folder: u8, kind: Kind, group: Choice, mode: Choice }

pub const folder_modes = [0o750, 0o750, 0o755]
pub const file_modes = [0o600, 0o640, 0o644]

pub fn grown_from(seeds: [Seed]) -> Drive {
  var drive = drive_of(["./ 750 0"]), folders: List<Size> = [0]
  for number, seed in seeds {
    index = drive.add(Entry {
      name: "e{number}",
      parent: folders[Int(seed.folder) % folders.size],
      kind: seed.kind,
      group: seed.group / 2,
      mode: match seed.kind {
        :folder => folder_modes[seed.mode]
        :file => file_modes[seed.mode]
        :link => 0o777
      },
    })

    if seed.kind == :folder { folders.push(index) }
  }

  drive
}
