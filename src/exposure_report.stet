// Writes the exposed places out for people to read.
import ./access { Audience, Way, audience_by_mode }
import ./drive { Drive }
import ./exposure { Finding }
import ./groups { GroupNames }
import ./norms { Protection }
import ./places { Place, Urgency }
import ./wording { quoted, section }

const names_per_place = 3

table heading(urgency: Urgency) -> (Str, Str) {
  :reachable => ("REACHABLE", "More people have access to these than at most other stores.")
  :public    => ("OPEN TO ANYONE", "These need no group at all, though they don't stand out from other stores.")
  :unsure    => ("PERHAPS REACHABLE", "These have loose modes, and there may be a way past their folders.")
  :behind    => ("LOOSE, BEHIND A CLOSED FOLDER", "These have loose modes, but a folder above makes up for it.")
}

pub fn places_text(drive: Drive, places: [Place], names: GroupNames, lists_all: Bool) -> Text {
  var text = ""
  for urgency in Urgency.all {
    var body = ""
    for place in places {
      if place.urgency == urgency { body.add(describe_place(drive, place, names, lists_all)) }
    }

    (title, introduction) = heading(urgency)
    text.add(section(title, introduction, body))
  }

  text
}

fn describe_place(drive: Drive, place: Place, names: GroupNames, lists_all: Bool) -> Text {
  count = place.documents.size
  var text = "  {quoted(drive.path(place.top))}"
  text.add(if count == 1 { "\n" } else { "  ({count.with_noun("document")})\n" })
  for finding in place.findings {
    text.add("    {describe_finding(drive, place, finding, names)}\n")
  }

  if count == 1 { return text }
  listed = place.documents.first_items(if lists_all { count } else { names_per_place })
  for document in listed { text.add("      {quoted(drive.path(document))}\n") }
  if listed.size < count {
    text.add("      and {(count - listed.size).with_commas()} more\n")
  }

  text
}

fn describe_finding(drive: Drive, place: Place, finding: Finding, names: GroupNames) -> Text {
  who = describe_audience(finding.audience, names)
  what = describe_way(finding.way, is_plural: place.documents.size > 1)
  can = "{who[..1].upper_ascii()}{who[1..]} can {what}."
  whose = if finding.way.is_by_folder { "The folder's" } else { "The" }
  would = "{whose} mode would let {who} {what}"
  match finding.verdict {
    :reachable(lacks) => "{can} Most other stores allow only {describe_limit(lacks, names)}."
    :public => can
    :unsure(:other_names) => "{would} by another name (a hard link), wherever that is."
    :unsure(:acl(folder)) => {
      path = quoted(drive.path(folder))
      "{would}, and {path} has an access control list.{describe_rest(place, folder)}"
    }
    :behind(folder) => {
      "{would}, but {describe_barrier(drive, folder, names)}.{describe_rest(place, folder)}"
    }
  }
}

// A folder that's below the top of a place may hold only its first document.
fn describe_rest(place: Place, folder: Size) -> Str {
  if folder > place.top { " The rest are behind folders like it." } else { "" }
}

table describe_way(way: Way, is_plural: Bool) -> Str {
  :read   | false => "read it"
  :read   | true  => "read them"
  :change | false => "change it"
  :change | true  => "change them"
  :remove | false => "remove or replace it"
  :remove | true  => "remove or replace them"
  :list   | false => "see its name"
  :list   | true  => "see their names"
}

fn describe_audience(audience: Audience, names: GroupNames) -> Text {
  inside = audience.inside.map(group => names.name(group))
  who = match inside {
    [] => "anyone"
    [only] => "anyone in {only}"
    [first, second] => "anyone in both {first} and {second}"
    else => "anyone in all of {inside.join(", ")}"
  }

  outside = audience.outside.map(group => names.name(group)).join(" and ")
  if outside.is_empty() { who } else { "{who} outside {outside}" }
}

fn describe_limit(limit: Protection, names: GroupNames) -> Text {
  match limit {
    :owner_only => "the owner"
    :store_group => "a group that's theirs alone"
    :group(group) | :group_or_own(group) => "group {names.name(group)}"
    :some_group => "a group"
  }
}

fn describe_barrier(drive: Drive, folder: Size, names: GroupNames) -> Text {
  entry = drive.entries[folder]
  entrants = audience_by_mode(entry, :enter)
  path = quoted(drive.path(folder))
  if entrants.is_nobody {
    "{path} is closed to all but its owner"
  } else if entrants.is_public() {
    "{path} keeps out group {names.name(entry.group)}"
  } else {
    "{path} lets in only group {names.name(entry.group)}"
  }
}
