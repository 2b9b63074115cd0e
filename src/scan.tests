import system { FakeDisk }

fn sample_disk() -> FakeDisk {
  var disk = FakeDisk.new()
  for path in ["d/b/cv", "d/a/x/cv", "d/a/cv", "outside/secret"] { disk.files[path] = [] }
  disk
}

with Fs, Disk, FileInfo, FileControl = sample_disk()

fn paths_in(drive: Drive) -> List<Text> {
  List.filled_by(drive.entries.size, index => drive.path(index))
}

test "every entry is read in order, with its group and mode" {
  file_details.chown("d/a/cv", none, 12)
  file_details.chmod("d/a/cv", 0o604)
  file_details.chmod("d/b", 0o3770)
  drive = scan("d")
  expect paths_in(drive) == ["./", "a/", "a/cv", "a/x/", "a/x/cv", "b/", "b/cv"]
  expect drive.entries[2].group == 12 and drive.entries[2].mode == 0o604
  expect drive.entries[5].mode == 0o3770
  expect drive.gaps.is_empty()
}

test "a link isn't followed, and a pipe counts as a file" {
  file_details.make_symlink("../outside", "d/link")
  file_details.make_pipe("d/pipe", 0o600)
  expect scan("d").entries[7..].map(entry => entry.kind) == [:link, :file]
}

test "both names of a hard link are marked" {
  file_details.make_hard_link("d/a/cv", "d/copy")
  expect scan("d").entries.filter(entry => entry.has_other_names).map(entry => entry.name)
    == ["cv", "copy"]
  file_details.make_hard_link("d/a/cv", "outside/third")
  expect scan("d").entries.count(entry => entry.has_other_names) == 2
}

test "a folder counts as having an access control list unless the disk says that it hasn't" {
  FileInfo.read_attributes.answer_next(:ok([copy "user.note".bytes]))
  FileInfo.read_attributes.answer_next(:ok([copy "system.posix_acl_access".bytes]))
  FileInfo.read_attributes.answer_next(:failed(:unsupported))
  FileInfo.read_attributes.answer_next(:failed(:other))
  expect scan("d").acl_folders.keys() == [1, 5]
}

test "a closed folder is seen from outside, and its contents are a gap" {
  mode = each(0o000, 0o100, 0o300, 0o400)
  file_details.chmod("d/a", mode)
  drive = scan("d")
  expect paths_in(drive) == ["./", "a/", "b/", "b/cv"]
  expect drive.entries[1].mode == mode
  expect drive.gaps == [Gap { folder: 1, name: none, reason: "access is denied" }]
}

test "a name that can't be examined is a gap" {
  Fs.denied = ["d/a/cv"]
  drive = scan("d")
  expect paths_in(drive) == ["./", "a/", "a/x/", "a/x/cv", "b/", "b/cv"]
  expect drive.gaps == [Gap { folder: 1, name: "cv", reason: "access is denied" }]
}

test "whichever call fails, nothing goes missing without a gap" {
  Fs.failing_calls = [each(0..40)]
  drive = scan("d") catch _ { return }
  unknown = drive.gaps.map(gap => drive.path(gap.folder).trim_prefix("./") + (gap.name else ""))
  for path in ["./", "a/", "a/cv", "a/x/", "a/x/cv", "b/", "b/cv"] {
    expect paths_in(drive).has(path) or unknown.any(branch => path.starts_with(branch))
  }
}

test "a folder that was replaced after it was examined isn't entered" {
  top = io.Folder.open_to_read("d")
  seen = file_details.metadata_in(top, "b") else panic("d/b is in the sample")
  expect open_unless_replaced(top, "a", seen) fails io.Error { reason: :changed, .. }
}

test "the drive has to be a folder" {
  expect scan("nowhere") fails io.Error { reason: :missing, .. }
  expect scan("d/a/cv") fails io.Error { reason: :not_folder, .. }
}
