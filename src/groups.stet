// The names of groups, from a file in the format of /etc/group.
import ./drive { Group }
import ./wording { quoted }

pub type GroupNames { by_number: Map<Group, Text> }

// Of several names for one number, the first counts, as it does for the system. Lines that name no
// group, such as comments and NIS's "+", are passed over.
pub fn GroupNames.parse(text: Str) -> GroupNames {
  var by_number = Map<Group, Text>(), taken = Set<Text>()
  for line in text.lines() {
    [name, _, digits, ..] = line.split(':').list() else continue
    number = digits.parse_digits(10) else continue
    if name.is_empty() or name.starts_with("#") or by_number.has(number) { continue }

    // Two groups mustn't look alike in the policy.
    is_distinct = name.parse_digits(10) is none and taken.add(name)
    by_number[number] = if is_distinct { quoted(name) } else { "{number}" }
  }

  GroupNames { by_number }
}

// A group that has no name goes by its number.
pub fn GroupNames.name(self, group: Group) -> Text { @by_number.get(group) else "{group}" }

test "groups go by their first name, or else their number" {
  names = GroupNames.parse("#old:x:7:\nhr:x:7:ann\nalias:x:7:\n+:::\ndomain users:*:513:\n")
  expect [7, 513, 8].map(group => names.name(group)) == ["hr", `"domain users"`, "8"]
}

test "a name that could mean another group isn't used" {
  names = GroupNames.parse("hr:x:7:\nhr:x:8:\n7:x:9:\n")
  expect [7, 8, 9].map(group => names.name(group)) == ["hr", "8", "9"]
}
