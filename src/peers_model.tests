// NOTES.md's rules for comparing stores, done the slow way, on paths and lists of accounts. It
// shares no code with the program.
import ./access { Way }
import ./drive { Drive }
import ./kernel_model {
  Account, folders_above, folders_in_the_way, let_in_by_mode, let_through, may_be_open,
  possibly_let_in, really_let_in,
}
import ./norms { Protection }

// `branch` has the names on the way down from the store's folder. A folder's ends in a slash.
pub data Located { document: Size, store: Size, branch: List<Text> }

// Returns each document that's in a store, with the branch that it's compared in.
pub fn locate(drive: Drive, store_depth: Int) -> List<Located> {
  var all = List<Located>()
  for document, entry in drive.entries {
    way_down = folders_above(drive, document).reversed() + [document]
    if entry.kind == :file and way_down.size > store_depth + 1 {
      branch = way_down[store_depth + 1..].map(index => {
        spelling(drive.entries[index].name) + if index == document { "" } else { "/" }
      })

      all.push(Located { document, store: way_down[store_depth], branch })
    }
  }

  all.map(each => {
    var depth = 0
    while depth < each.branch.size and is_matched(all, each.branch[..depth + 1]) { depth += 1 }
    Located { ..each, branch: copy each.branch[..depth] }
  })
}

// The drawn names are ASCII.
fn spelling(name: Str) -> Text {
  var kept = ""
  for c in name.lower_ascii().chars {
    if c is not ' ' | '-' | '_' { kept.push_char(c) }
  }

  kept
}

fn is_matched(all: [Located], branch: [Text]) -> Bool {
  here = stores_in(all, branch).size
  above = stores_in(all, branch[..branch.size - 1]).size
  if branch[branch.size - 1].ends_with("/") {
    here >= 2 and F64(here) >= F64(above) / 10.0
  } else {
    F64(here - 1) > F64(above - 1) / 2.0
  }
}

fn is_in(located: Located, branch: [Text]) -> Bool {
  located.branch.first_items(branch.size) == branch
}

// Returns the stores that have documents in a branch, however deep.
fn stores_in(all: [Located], branch: [Text]) -> List<Size> {
  Set.of(all.filter(each => is_in(each, branch)).map(each => each.store)).keys()
}

pub fn own_group(drive: Drive, store: Size) -> Int? {
  depth = folders_above(drive, store).size
  for other, entry in drive.entries {
    is_store = entry.kind == :folder and folders_above(drive, other).size == depth
    if is_store and other != store and entry.group == drive.entries[store].group { return none }
  }

  drive.entries[store].group
}

// Strongest first.
const protections: List<Protection> = [
  :owner_only,
  :store_group,
  :group(0),
  :group(1),
  :group(2),
  :group(3),
  :group_or_own(0),
  :group_or_own(1),
  :group_or_own(2),
  :group_or_own(3),
  :some_group,
]

fn keeps_to(let_in: [Account], protection: Protection, own: Int?) -> Bool {
  let_in.all(account => match protection {
    :owner_only => false
    :store_group => own is some(group) and account.has(group)
    :group(group) => account.has(group)
    :group_or_own(group) => account.has(group) or account.has(own else group)
    :some_group => account != []
  })
}

// Returns the documents that a store votes by in a branch.
fn voters(all: [Located], store: Size, branch: [Text]) -> List<Size> {
  inside = all.filter(each => each.store == store and is_in(each, branch))
  own = inside.filter(each => each.branch == branch)
  if not own.is_empty() { return own.map(each => each.document) }
  deeper = Set.of(inside.map(each => copy each.branch[..branch.size + 1])).keys()
  deeper.flat_map(below => voters(all, store, below))
}

// `documents` has the accounts that each document lets in.
fn vote(documents: [List<Account>], own: Int?) -> List<Protection> {
  protections.filter(protection => {
    is_own = own is some(group) and protection == :group(group)
    needed: Protection = if protection is :group_or_own(group) { :group(group) } else { protection }
    holders = documents.count(let_in => {
      let_in.is_empty() or (keeps_to(let_in, needed, own) and not is_own)
    })

    holders * 2 > documents.size
  })
}

// Returns the other stores' votes in a document's branch.
fn peers_votes(
  drive: Drive,
  all: [Located],
  document: Size,
  let_in: fn(Size) -> List<Account>,
) -> List<List<Protection>> {
  here = all.first_where(each => each.document == document) else return []
  peers = stores_in(all, here.branch).filter(store => store != here.store)
  peers.map(store => vote(voters(all, store, here.branch).map(let_in), own_group(drive, store)))
}

fn most_have(votes: [List<Protection>]) -> List<Protection> {
  protections.filter(protection => votes.count(each => each.has(protection)) * 2 > votes.size)
}

// `lacks` has every protection that the document lacks, strongest first.
pub type Expected = fine | reachable(lacks: List<Protection>) | public | linked | acl | behind(Size)

pub fn expected_verdict(drive: Drive, all: [Located], document: Size, way: Way) -> Expected {
  store = all.first_where(each => each.document == document)?.store
  own = if store is some(folder) { own_group(drive, folder) } else { none }

  real = really_let_in(drive, way, document)
  real_votes = peers_votes(drive, all, document, peer => really_let_in(drive, way, peer))
  lacks = most_have(real_votes).filter(protection => not keeps_to(real, protection, own))
  if not lacks.is_empty() { return :reachable(lacks) }
  if real.has([]) { return :public }

  is_linked = way is :read | :change and drive.entries[document].has_other_names
  possible = possibly_let_in(drive, way, document)
  sure_votes = peers_votes(drive, all, document, peer => possibly_let_in(drive, way, peer))
  if not most_have(sure_votes).all(protection => keeps_to(possible, protection, own)) {
    return if is_linked { :linked } else { :acl }
  }

  by_mode = let_in_by_mode(drive, way, document)
  mode_votes = peers_votes(drive, all, document, peer => let_in_by_mode(drive, way, peer))
  are_most_open = mode_votes.count(each => each == []) * 2 > mode_votes.size
  var needed = most_have(mode_votes)
  if is_linked or not are_most_open { needed.push(:some_group) }
  if needed.all(protection => keeps_to(by_mode, protection, own)) { return :fine }
  if is_linked { return :linked }

  var left = by_mode
  for folder in folders_in_the_way(drive, way, document) {
    if not may_be_open(drive, folder) { left = let_through(drive, left, [folder]) }
    if needed.all(protection => keeps_to(left, protection, own)) { return :behind(folder) }
  }

  :acl
}
