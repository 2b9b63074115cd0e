import ./access { Routes }
import ./matching
import ./samples { drive_with_files }

// Returns the norm for reading the first of these files.
fn norm_of(paths: [Text], changes: [Text] = []) -> List<Protection> {
  drive = drive_with_files(paths, changes)
  routes = Routes.of(drive)
  matches = matching.match_stores(drive, 1)
  norms = find_norms(matches, [], each => routes.audience(drive, each.document, :read))
  norms[matches.placements[0].part]
}

test "the norm is what the other stores do" {
  expect norm_of(["a/1", "b/2", "c/3"]) == [:group(1), :some_group]
  expect norm_of(["a/1", "b/2"], ["b/2 600 1"]) == [:owner_only]
  expect norm_of(["a/1", "b/2"], ["a/1 600 1", "b/ 755 1", "b/2 644 1"]) == []
}

test "a store without peers has no norm" { expect norm_of(["a/1", "a/2"], ["a/1 600 1"]) == [] }

test "half of the peers aren't enough" {
  expect norm_of(["a/1", "b/2", "c/3"], ["b/ 755 1", "b/2 644 1"]) == []
}

test "a closed store counts toward any weaker protection" {
  expect norm_of(["a/1", "b/2", "c/3"], ["b/2 600 1"]) == [:group(1), :some_group]
}

test "a big store has one vote" {
  changes: List<Text> = ["b/ 755 1", "b/2 644 1", "b/3 644 1", "b/4 644 1"]
  expect norm_of(["a/1", "b/2", "b/3", "b/4", "c/5", "d/6"], changes) == [:group(1), :some_group]
}

test "stores that each use their own group agree" {
  changes: List<Text> = ["b/ 750 2", "b/2 640 2", "c/ 750 3", "c/3 640 3"]
  expect norm_of(["a/1", "b/2", "c/3"], changes) == [:store_group, :some_group]
}

test "the norm doesn't grow with the stores, if half are closed and the rest have their own groups" {
  paths = List.filled_by(41, store => "s{store}/cv{store}")
  changes = List.filled_by(41, store => store).flat_map(store => {
    ["s{store}/ {if store % 2 == 1 { 700 } else { 750 }} {store}", "{paths[store]} 640 {store}"]
  })

  expect norm_of(paths, changes) == [:store_group, :some_group]
}

test "a stricter branch further down counts only where a peer has nothing else" {
  changes: List<Text> = ["b/offers/ 700 1"]
  expect norm_of(["a/1", "a/offers/2", "b/3", "b/offers/4", "b/offers/5"], changes)
    == [:group(1), :some_group]
  expect norm_of(["a/1", "a/offers/2", "b/offers/4"], changes) == [:owner_only]
}

type Kept = closed | first | second | open

table vote_of(kept: Kept) -> List<Protection> {
  :closed => [:owner_only]
  :first  => [:group(1), :some_group]
  :second => [:group(2), :some_group]
  :open   => []
}

test "dropping minorities changes no store's norm" (stores: List<Kept>) {
  var tally = Tally {}
  for store in stores { tally.add(vote_of(store)) }
  var smaller = copy tally
  smaller.drop_minorities()
  for store in stores {
    expect smaller.majority(without: vote_of(store)) == tally.majority(without: vote_of(store))
    expect smaller.is_mostly_public(vote_of(store)) == tally.is_mostly_public(vote_of(store))
  }
}
