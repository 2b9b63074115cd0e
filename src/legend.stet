// Says in words what each of the policy's modes means.
import ./drive { Mode }
import ./policy { Policy }
import ./wording { octal, row, section }

const label_width = 12

pub fn legend_text(policy: Policy) -> Text {
  folder_modes = Set.of(policy.rules.filter_map(rule => rule?.folder_mode)).keys().sorted()
  file_modes = Set.of(policy.rules.filter_map(rule => rule?.file_mode)).keys().sorted()
  rows = folder_modes.map(
    mode => row("folders {octal(mode)}", explain_folder_mode(mode), label_width)
  ) + file_modes.map(mode => row("files {octal(mode)}", explain_file_mode(mode), label_width))

  section("MODES", "What each mode lets its owner, its group and all others do.", rows.join(""))
}

fn explain_folder_mode(mode: Mode) -> Text {
  var text = explain_classes(mode, folder_rights)
  if (mode & 0o2000) != 0 { text.add("; new entries get the folder's group") }
  if (mode & 0o1000) != 0 { text.add("; only owners may remove entries") }
  text
}

fn explain_file_mode(mode: Mode) -> Text {
  var text = explain_classes(mode, file_rights)
  if (mode & 0o4000) != 0 { text.add("; runs as its owner") }
  if (mode & 0o2000) != 0 { text.add("; runs as its group") }
  text
}

// What the read, write and execute bits allow. Writing a folder is no use without entering it.
const folder_rights: List<(Int, Text)> = [(0o4, "list"), (0o1, "enter"), (0o3, "add, remove")]
const file_rights: List<(Int, Text)> = [(0o4, "read"), (0o2, "change"), (0o1, "run")]

fn explain_classes(mode: Mode, rights: [(Int, Text)]) -> Text {
  owner = explain_bits(mode >> 6, rights)
  "owner: {owner}; group: {explain_bits(mode >> 3, rights)}; others: {explain_bits(mode, rights)}"
}

fn explain_bits(bits: Int, rights: [(Int, Text)]) -> Text {
  granted = rights.filter(((needed, _)) => (bits & needed) == needed).map(((_, words)) => words)
  if granted.is_empty() { "nothing" } else { granted.join(", ") }
}

expect explain_file_mode(0o4751)
  == "owner: read, change, run; group: read, run; others: run; runs as its owner"

expect explain_folder_mode(0o1362)
  == "owner: enter, add, remove; group: list; others: nothing; only owners may remove entries"
