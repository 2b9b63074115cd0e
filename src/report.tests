import ./access { Way }
import ./draws { draw }
import ./exposure { Finding, Verdict }
import ./kernel_model { let_in_by_mode, may_be_open, really_let_in }
import ./report_reader { PrintedPlace, Statement, places_in, read_sentence, section_of }
import ./samples { drive_with_files }

const titles: List<Text> = [
  "REACHABLE",
  "OPEN TO ANYONE",
  "PERHAPS REACHABLE",
  "LOOSE, BEHIND A CLOSED FOLDER",
]

table title_for(verdict: Verdict) -> Str {
  :reachable(_) => "REACHABLE"
  :public       => "OPEN TO ANYONE"
  :unsure(_)    => "PERHAPS REACHABLE"
  :behind(_)    => "LOOSE, BEHIND A CLOSED FOLDER"
}

fn report_of(drive: Drive, store_depth: Int = 1, lists_all: Bool = true) -> Report {
  report_on(drive, GroupNames.parse(""), store_depth, lists_all)
}

fn named_under(report: Report, title: Str) -> List<Text> {
  places_in(report.text, title).flat_map(place => place.documents)
}

fn index_of(drive: Drive, path: Str) -> Size {
  paths = List.filled_by(drive.entries.size, index => drive.path(index))
  paths.find(path) else panic("the drive has no {path}")
}

test "a file that only a list protects isn't listed with its safe neighbor" {
  (safe, unsure) = each(("p", "q"), ("q", "p"))
  paths: List<Text> = ["a/p/cv", "a/q/cv", "b/cy", "c/di"]
  changes: List<Text> = ["a/ 750 1 acl", "a/{unsure}/ 750 1 acl", "a/p/cv 644 1", "a/q/cv 644 1"]
  report = report_of(drive_with_files(paths, changes))
  expect named_under(report, "PERHAPS REACHABLE") == ["a/{unsure}/cv"]
  expect named_under(report, "LOOSE, BEHIND A CLOSED FOLDER") == ["a/{safe}/cv"]
  expect report.outcome == :exposed
}

test "each finding is printed once, in its section, and nothing else is" (seed: u64) {
  drawn = draw(seed)
  drive = drawn.drive()
  findings = exposure.find_exposures(drive, matching.match_stores(drive, drawn.store_depth))
  report = report_of(drive, drawn.store_depth)
  for title in titles {
    here = findings.map(all => all.filter(finding => title_for(finding.verdict) == title))
    documents = List.filled_by(here.size, index => index).filter(index => here[index] != [])
    expect named_under(report, title).sorted() == documents.map(index => drive.path(index)).sorted()
    for place in places_in(report.text, title) {
      expect place.count == place.documents.size
      for path in place.documents {
        expect_true_of(drive, place, path, here[index_of(drive, path)])
      }
    }
  }

  counts = titles.map(title => places_in(report.text, title).size)
  expect report.text.lines()[2]
    == "Places to look at: {counts[0]} reachable, {counts[1]} open to "
      + "anyone, {counts[2]} perhaps reachable, {counts[3]} loose behind a closed folder."
  expect report.outcome.exit_code == if counts[..3].sum() > 0 { 1 } else { 0 }
}

// A place's sentences have to be true of each of its documents, and not just the first.
fn expect_true_of(drive: Drive, place: PrintedPlace, path: Str, findings: [Finding]) {
  expect is_in(path, place.top) and place.sentences.size == findings.size
  for index, finding in findings {
    said = read_sentence(place.sentences[index], is_plural: place.count > 1)
    expect said.way == finding.way and said.is_real == (finding.verdict is :reachable(_) | :public)
    expect said.inside == finding.audience.inside and said.outside == finding.audience.outside
    expect said.rest == match finding.verdict {
      :reachable(:owner_only) => ". Most other stores allow only the owner."
      :reachable(:store_group) => ". Most other stores allow only a group that's theirs alone."
      :reachable(:group(group) | :group_or_own(group)) =>
        ". Most other stores allow only group {group}."
      :reachable(:some_group) => ". Most other stores allow only a group."
      :public => "."
      :unsure(:other_names) => " by another name (a hard link), wherever that is."
      :unsure(:acl(folder)) => {
        named = named_folder(drive, place, said)
        expect may_be_open(drive, named) and barrier(drive, named) == barrier(drive, folder)
        ", and {drive.path(named)} has an access control list.{about_the_rest(drive, place, named)}"
      }
      :behind(folder) => {
        named = named_folder(drive, place, said)
        expect not may_be_open(drive, named)
        ", but {drive.path(named)} {barrier(drive, folder)}.{about_the_rest(drive, place, named)}"
      }
    }
  }
}

fn is_in(path: Str, top: Str) -> Bool {
  top == "./" or top == path or (top.ends_with("/") and path.starts_with(top))
}

fn named_folder(drive: Drive, place: PrintedPlace, said: Statement) -> Size {
  path = said.rest.words().list()[2]
  expect is_in(place.documents[0], path)
  index_of(drive, path)
}

fn about_the_rest(drive: Drive, place: PrintedPlace, named: Size) -> Str {
  holds_all = place.documents.all(path => is_in(path, drive.path(named)))
  if holds_all { "" } else { " The rest are behind folders like it." }
}

fn barrier(drive: Drive, folder: Size) -> Text {
  entry = drive.entries[folder]
  match entry.mode & 0o011 {
    0o000 => "is closed to all but its owner"
    0o010 => "lets in only group {entry.group}"
    0o001 => "keeps out group {entry.group}"
    else => "is open"
  }
}

// This goes from the kernel's rule straight to the page, without looking at the findings.
test "what anyone can get at is printed, and the exit code is 1" (seed: u64) {
  drawn = draw(seed)
  drive = drawn.drive()
  report = report_of(drive, drawn.store_depth)
  certain = named_under(report, "REACHABLE") + named_under(report, "OPEN TO ANYONE")
  possible = certain + named_under(report, "PERHAPS REACHABLE")
  for index, entry in drive.entries {
    if entry.kind != :file { continue }
    if Way.all.any(way => really_let_in(drive, way, index).has([])) {
      expect certain.has(drive.path(index)) and report.outcome.exit_code == 1
    }

    if entry.has_other_names and let_in_by_mode(drive, :read, index).has([]) {
      expect possible.has(drive.path(index)) and report.outcome.exit_code == 1
    }
  }
}

test "the short report has the same places, and counts the documents that it doesn't name" (
  seed: u64,
) {
  drawn = draw(seed)
  full = report_of(drawn.drive(), drawn.store_depth)
  short = report_of(drawn.drive(), drawn.store_depth, lists_all: false)
  expect short.outcome == full.outcome
  for title in titles {
    expect places_in(short.text, title) == places_in(full.text, title).map(place => {
      documents = copy place.documents.first_items(3)
      PrintedPlace { ..place, documents, unnamed: place.count - documents.size }
    })
  }
}

test "files are gathered by their folder, even if their names match or they're in no store" {
  paths: List<Text> = ["a/x/cv", "a/x/id", "b/x/cv", "b/x/id", "c/x/cv", "c/x/id"]
  report = report_of(drive_with_files(paths, ["a/x/cv 644 1", "a/x/id 644 1"]))
  expect places_in(report.text, "LOOSE, BEHIND A CLOSED FOLDER").map(place => place.top) == ["a/x/"]

  memos = drive_with_files(["east/memo", "west/memo"], ["east/memo 644 1", "west/memo 644 1"])
  text = report_of(memos, store_depth: 2).text
  expect places_in(text, "LOOSE, BEHIND A CLOSED FOLDER").map(place => place.top)
    == ["east/memo", "west/memo"]
}

test "every folder with an access control list is in a branch that's said to have them" (
  seed: u64,
) {
  drive = draw(seed).drive()
  listed = section_of(report_of(drive).text, "ACCESS CONTROL LISTS").map(line => Text(line.trim()))
  for path in listed { expect drive.acl_folders.has(index_of(drive, path)) }
  for folder in drive.acl_folders { expect listed.any(top => is_in(drive.path(folder), top)) }
}

test "a store whose folder alone has group 1 still counts as keeping its documents to group 1" {
  stores: List<Text> = ["a/ 711 1", "b/ 711 0", "c/ 711 0"]
  report = report_of(drive_with_files(["a/ann", "b/bo", "c/cy", "c/di"], stores + ["c/cy 640 2"]))
  expect section_of(report.text, "REACHABLE")
    == ["  c/cy", "    Anyone in 2 can read it. Most other stores allow only group 1."]
  expect report.outcome == :exposed
}

test "a way around the folder that a file relies on is a doubt, even if its peers' modes match" {
  (mode, way_around) = each(("640 2", "c/cy 640 2 linked"), ("644 1", "c/ 750 1 acl"))
  paths: List<Text> = ["a/ann", "b/bo", "c/cy"]
  alike = paths.map(path => "{path} {mode}")
  expect report_of(drive_with_files(paths, alike)).outcome == :clear

  report = report_of(drive_with_files(paths, alike + [way_around]))
  expect named_under(report, "PERHAPS REACHABLE") == ["c/cy"]
  expect report.outcome == :exposed
}

test "a way around that every store has makes none of them stand out" {
  paths: List<Text> = ["a/ann", "b/bo", "c/cy"]
  backed_up = paths.map(path => "{path} 640 2 linked")
  with_lists = paths.flat_map(path => ["{path} 644 1", "{path[..2]} 750 1 acl"])
  expect report_of(drive_with_files(paths, each(backed_up, with_lists))).outcome == :clear
}

test "someone who applied to two stores is compared with all the applicants" {
  paths = List.filled_by(10, store => "s{store}/25/cv{store}")
  twice: List<Text> = ["s0/25/smith", "s1/25/smith"]
  both_loose = report_of(drive_with_files(paths + twice, twice.map(path => "{path} 660 1")))
  expect named_under(both_loose, "REACHABLE") == twice

  one_tight = report_of(drive_with_files(paths + twice, ["s0/25/smith 600 1"]))
  expect one_tight.outcome == :clear
}
