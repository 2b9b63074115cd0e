// Reads a printed report back, as the personnel office would. Its paths mustn't need quotes.
import ./access { Way }

// Returns the lines under a heading, after its introduction.
pub fn section_of(report: Str, title: Str) -> List<Text> {
  (_, some(rest)) = report.cut_text("\n\n{title}\n") else return []
  rest.lines()[2..].split_where(line => line.is_empty())[0].map(line => Text(line))
}

// `unnamed` is the number in "and 2 more".
pub data PrintedPlace {
  top: Text,
  count: Int,
  sentences: List<Text> = [],
  documents: List<Text> = [],
  unnamed: Int = 0,
}

pub fn places_in(report: Str, title: Str) -> List<PrintedPlace> {
  var found = List<PrintedPlace>()
  for line in section_of(report, title) {
    if not line.starts_with("    ") {
      found.push(match line.words().list() {
        [path] => PrintedPlace { top: path, count: 1, documents: [path] }
        [top, count, "documents)"] => PrintedPlace { top, count: number(count[1..]) }
        else => panic("bad place: {line}")
      })

      continue
    }

    edit place = found.last() else panic("no place for: {line}")
    if not line.starts_with("      ") {
      place.sentences.push(line.trim())
    } else if line.words().list() is ["and", count, "more"] {
      place.unnamed = number(count)
    } else {
      place.documents.push(line.trim())
    }
  }

  found
}

fn number(digits: Str) -> Int { digits.to_int() else panic("bad number: {digits}") }

// What a sentence says: who has or would have which way, and the words after that.
pub data Statement { is_real: Bool, inside: List<Int>, outside: List<Int>, way: Way, rest: Text }

const verbs: List<(Text, Text, Way)> = [
  (" read it", " read them", :read),
  (" change it", " change them", :change),
  (" remove or replace it", " remove or replace them", :remove),
  (" see its name", " see their names", :list),
]

// The groups have to go by their numbers.
pub fn read_sentence(sentence: Str, is_plural: Bool) -> Statement {
  for (singular, plural, way) in verbs {
    (who, some(rest)) = sentence.cut_text(if is_plural { plural } else { singular }) else continue
    is_real = who.starts_with("Anyone") and who.ends_with(" can")
    whose = if way is :read | :change { "The" } else { "The folder's" }
    if not is_real and not who.starts_with("{whose} mode would let anyone") { break }
    (inside, outside) = who.cut_text(" outside ")
    return Statement {
      is_real,
      inside: numbers_in(inside),
      outside: numbers_in(outside else ""),
      way,
      rest,
    }
  }

  panic("bad sentence: {sentence}")
}

fn numbers_in(text: Str) -> List<Int> {
  text.words().filter_map(word => word.trim_suffix(",").to_int())
}
