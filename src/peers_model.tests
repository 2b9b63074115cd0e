// NOTES.md's rules for comparing stores, done the slow way, on paths and lists of accounts. It
// shares no code with the program.
import ./drive { Drive }
import ./kernel_model { folders_above }

// `branch` has the names on the way down from the store's folder.
pub data Located { document: Size, store: Size, branch: List<Text> }

// Returns each document that's in a store, with the branch that it's compared in.
pub fn locate(drive: Drive, store_depth: Int) -> List<Located> {
  var all = List<Located>()
  for document, entry in drive.entries {
    way_down = folders_above(drive, document).reversed() + [document]
    if entry.kind == :file and way_down.size > store_depth + 1 {
      branch = way_down[store_depth + 1..].map(index => spelling(drive.entries[index].name))
      all.push(Located { document, store: way_down[store_depth], branch })
    }
  }

  all.map(each => {
    var depth = 0
    while depth < each.branch.size and is_matched(all, each.branch[..depth + 1]) { depth += 1 }
    Located { ..each, branch: copy each.branch[..depth] }
  })
}

// The drawn names are ASCII.
fn spelling(name: Str) -> Text {
  var kept = ""
  for c in name.lower_ascii().chars {
    if c is not ' ' | '-' | '_' { kept.push_char(c) }
  }

  kept
}

fn is_matched(all: [Located], branch: [Text]) -> Bool {
  here = stores_in(all, branch).size
  here >= 2 and F64(here) >= F64(stores_in(all, branch[..branch.size - 1]).size) / 10.0
}

fn is_in(located: Located, branch: [Text]) -> Bool {
  located.branch.first_items(branch.size) == branch
}

// Returns the stores that have documents in a branch, however deep.
fn stores_in(all: [Located], branch: [Text]) -> List<Size> {
  Set.of(all.filter(each => is_in(each, branch)).map(each => each.store)).keys()
}

pub fn own_group(drive: Drive, store: Size) -> Int? {
  depth = folders_above(drive, store).size
  for other, entry in drive.entries {
    is_store = entry.kind == :folder and folders_above(drive, other).size == depth
    if is_store and other != store and entry.group == drive.entries[store].group { return none }
  }

  drive.entries[store].group
}
