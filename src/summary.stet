// The report's first lines.
import ./drive { Drive }
import ./matching { Matches }
import ./places { Place, Urgency }
import ./policy { Policy }

table label(urgency: Urgency) -> Str {
  :reachable => "reachable"
  :public    => "open to anyone"
  :unsure    => "perhaps reachable"
  :behind    => "loose behind a closed folder"
}

pub fn summary_text(drive: Drive, policy: Policy, matches: Matches, places: [Place]) -> Text {
  entries = drive.entries.size.with_noun("entry", "entries")
  rules = policy.rules.count(rule => rule is not none).with_noun("rule")
  stores = matches.stores.size.with_noun("store")
  compared = matches.compared_count().with_commas()
  documents = drive.entries.count(entry => entry.kind == :file).with_noun("document")
  counts = Urgency.all.map(urgency => {
    "{places.count(place => place.urgency == urgency).with_commas()} {label(urgency)}"
  })

  var text = "Surveyed {entries}. The policy has {rules}.\n"
  text.add("Found {stores}, and compared {compared} of {documents} with those at other stores.\n")
  text.add("Places to look at: {counts.join(", ")}.\n")
  if not drive.gaps.is_empty() {
    text.add("The survey is incomplete: {drive.gaps.size.with_noun("place")} couldn't be read.\n")
  }

  text
}
