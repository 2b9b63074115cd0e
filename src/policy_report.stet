// Writes a policy out for people to read.
import ./drive { Drive, Gap, Kind }
import ./groups { GroupNames }
import ./policy { Policy, Settings }
import ./wording { octal, quoted, row, section, wrapped }

// Rules that set the same things. The text also says what they override, if they agree on that.
type Listing { text: Text, places: List<Size> }

pub fn policy_text(drive: Drive, policy: Policy, names: GroupNames) -> Text {
  unread = Set.of(drive.gaps.filter(gap => gap.name is none).map(gap => gap.folder))
  var branches = Map<Text, Listing>(), exceptions = Map<Text, Listing>()
  for index, entry in drive.entries {
    rule = policy.rules[index] else continue
    inherited = if entry.parent is some(parent) { policy.in_force[parent] } else { Settings {} }
    caveat = if unread.has(index) { ", not for what's inside" } else { "" }
    brief = describe_rule(rule, Settings {}, entry.kind, names) + caveat
    full = describe_rule(rule, inherited, entry.kind, names) + caveat
    edit listings = if entry.kind == :folder { branches } else { exceptions }
    edit listing = listings.get_or_insert(brief, Listing { text: full, places: [] })
    if listing.text != full { listing.text = brief }
    listing.places.push(index)
  }

  section(
    "POLICY",
    "Each rule holds for its folder and all that's below it, until a deeper rule overrides it.",
    list_rules(drive, branches.values(), "folder"),
  )
    + section(
      "EXCEPTIONS",
      "Each of these rules is needed for just one file.",
      list_rules(drive, exceptions.values(), "file"),
    )
}

// After the drive's own rule come the most widespread, so the habits are at the top and the
// accidents are at the bottom.
fn list_rules(drive: Drive, listings: [Listing], noun: Str) -> Text {
  var text = ""
  for listing in listings.sorted_by(each => (each.places[0] != 0, -each.places.size)) {
    paths = listing.places.map(index => quoted(drive.path(index)))
    if paths is [path] {
      text.add(row(path, listing.text))
    } else {
      text.add(row("each of these {paths.size.with_noun(noun)}:", listing.text))
      text.add(wrapped(paths))
    }
  }

  text
}

fn describe_rule(rule: Settings, inherited: Settings, kind: Kind, names: GroupNames) -> Text {
  var parts = List<Text>()
  if rule.group is some(group) {
    replaced = inherited.group.map(other => names.name(other))
    parts.push(describe_change("group", names.name(group), replaced))
  }

  if rule.folder_mode is some(mode) {
    parts.push(describe_change("folders", octal(mode), inherited.folder_mode.map(octal)))
  }

  if rule.file_mode is some(mode) {
    label = if kind == :folder { "files" } else { "mode" }
    parts.push(describe_change(label, octal(mode), inherited.file_mode.map(octal)))
  }

  parts.join(", ")
}

fn describe_change(label: Str, value: Str, replaced: Text?) -> Text {
  if replaced is some(other) { "{label} {value} (not {other})" } else { "{label} {value}" }
}

pub fn gaps_text(drive: Drive) -> Text {
  // Each gap has its line under the heading.
  claim every gap in drive.gaps {
    result.starts_with("\nUNKNOWN\n") and result.contains(describe_gap(drive, gap))
  }

  section(
    "UNKNOWN",
    "These couldn't be read. No rule covers them, and they may hold exposed applications.",
    drive.gaps.map(gap => describe_gap(drive, gap)).join(""),
  )
}

fn describe_gap(drive: Drive, gap: Gap) -> Text {
  claim result.starts_with("  {quoted(drive.path(gap.folder) + (gap.name else ""))}")

  folder = drive.path(gap.folder)
  if gap.name is some(name) {
    row(quoted(folder + name), gap.reason)
  } else {
    row(quoted(folder), "all that it holds: {gap.reason}")
  }
}

// Lists are handed down to new folders, so only the topmost of each run is named.
pub fn acls_text(drive: Drive) -> Text {
  topmost = drive.acl_folders.filter(folder => {
    not (drive.entries[folder].parent is some(parent) and drive.acl_folders.has(parent))
  })

  section(
    "ACCESS CONTROL LISTS",
    "In these branches, lists may grant or deny access that groups and modes don't show.",
    topmost.map(folder => "  {quoted(drive.path(folder))}\n").join(""),
  )
}
