// Reads a drive's metadata. Only folders are opened, each from the one above it, and the system
// refuses that for anything else. So a file or a link that's swapped in isn't opened either.
import file_details
import io
import unix
import ./drive { Drive, Entry, Gap, Kind }

// A folder that's being read. Its remaining names are in reverse order.
type Visit { index: Size, folder: io.Folder, remaining: List<Text> }

spec fn has_failed_read() -> Bool {
  file_details.metadata_in failed _
    or file_details.metadata_of failed _
    or io.Folder.subfolder failed _
    or open_unless_replaced failed _
    or io.Folder.list_names failed _
}

spec fn holds_nothing(entries: [Entry], gap: Gap) -> Bool {
  gap.folder < entries.size
    and (gap.name is not none or entries.all(entry => entry.parent != gap.folder))
}

// Fails only if the drive's own folder can't be read. Any other trouble leaves a gap.
pub fn scan(path: Path) -> Drive {
  // It opens nothing but folders, and changes nothing.
  claim never uses files except [
    io.Folder.open_to_read,
    io.Folder.subfolder,
    io.Folder.list_names,
    file_details.metadata_in,
    file_details.metadata_of,
    file_details.attributes,
  ]

  // No failed read goes unrecorded, and there's no gap without one.
  claim if succeeds { result.gaps.is_empty() == not has_failed_read() }
  claim if succeeds {
    every file_details.metadata_in(_, name) failed _ { result.gaps.any(gap => gap.name == name) }
  }

  // Each gap that `examine` records is kept.
  claim if succeeds {
    every examine(so_far) returned _ { so_far.gaps.is_prefix_of(result.gaps) }
  }

  // Nothing is recorded in a folder that couldn't be read, so `infer` has nothing to guess from.
  claim if succeeds {
    every gap in result.gaps { holds_nothing(result.entries, gap) }
  }

  top = io.Folder.open_to_read(path)
  var drive = Drive.new(), visits = List<Visit>()
  index = drive.add(entry_of(".", none, file_details.metadata_of(top)))
  visits.push(begin_visit(edit drive, index, top))
  while edit visits.last() is some(visit) {
    invariant every gap in drive.gaps { holds_nothing(drive.entries, gap) }
    invariant every open in visits {
      open.index < drive.entries.size
        and drive.gaps.all(gap => gap.name is not none or gap.folder != open.index)
    }

    name = visit.remaining.pop() else {
      _ = visits.pop()
      continue
    }

    if examine(edit drive, visit, name) is some(below) { visits.push(below) }
  }

  drive
}

fn begin_visit(edit drive: Drive, index: Size, take folder: io.Folder) -> Visit {
  var remaining = folder.list_names()
  remaining.reverse()
  if may_have_acl(folder) { drive.acl_folders.add(index) }
  Visit { index, folder, remaining }
}

// The library can't ask for a file's list without opening it, so only folders' are asked for.
fn may_have_acl(folder: io.Folder) -> Bool {
  names = file_details.attributes(folder) catch e { return e.reason != :unsupported }
  names.any(name => name.starts_with("system.posix_acl_"))
}

// Records one name, unless it has gone since it was listed. Returns a visit if it can be entered.
fn examine(edit drive: Drive, visit: Visit, name: Str) -> Visit? {
  // The gap is for the name if that couldn't be examined, and otherwise for the folder that it
  // names.
  claim if file_details.metadata_in failed _ {
    drive.gaps.last() is some(gap) and gap.folder == visit.index and gap.name == name
  } else if has_failed_read() {
    drive.gaps.last() is some(gap)
      and gap.name is none
      and drive.entries.get(gap.folder) is some(entry)
      and entry.parent == visit.index
      and entry.name == name
      and entry.kind == :folder
  }

  claim if has_failed_read() {
    result is none
      and drive.gaps.size == (old drive.gaps).size + 1
      and (old drive.gaps).is_prefix_of(drive.gaps)
  } else {
    drive.gaps == old drive.gaps
  }

  found = file_details.metadata_in(visit.folder, name) catch e {
    drive.gaps.push(Gap { folder: visit.index, name, reason: reason_for(e) })
    return none
  }

  metadata = try found
  index = drive.add(entry_of(name, visit.index, metadata))
  if metadata.kind != :folder { return none }

  begin_visit(edit drive, index, open_unless_replaced(visit.folder, name, metadata)) catch e {
    drive.gaps.push(Gap { folder: index, name: none, reason: reason_for(e) })
    return none
  }
}

// Without this test, one folder's contents could be judged by another's mode.
fn open_unless_replaced(parent: io.Folder, name: Str, seen: unix.Metadata) -> io.Folder {
  folder = parent.subfolder(name)
  if not file_details.metadata_of(folder).is_same_file(seen) { fail parent.error(name, :changed) }
  folder
}

fn entry_of(name: Str, parent: Size?, metadata: unix.Metadata) -> Entry {
  kind: Kind = match metadata.kind {
    :folder => :folder
    :link => :link
    :file | :pipe | :socket | :char_device | :block_device | :unknown => :file
  }

  has_other_names = kind == :file and metadata.links > 1
  Entry { name, parent, kind, group: metadata.group, mode: metadata.mode, has_other_names }
}

fn reason_for(error: io.Error) -> Text {
  match error.reason {
    :missing | :not_folder | :link | :changed => "it changed during the survey"
    else => "{error.reason}"
  }
}
