import ./draws { draw }
import ./peers_model
import ./samples { drive_with_files }

// Returns the documents, in sets that are compared with each other.
fn peer_sets(paths: [Text], store_depth: Int = 1) -> List<Text> {
  drive = drive_with_files(paths)
  matches = match_stores(drive, store_depth)
  var sets = Map<Size, List<Text>>()
  for placement in matches.placements {
    sets.get_or_insert(matches.parts[placement.part].branch, [])
      .push(drive.path(placement.document))
  }

  sets.map((_, documents) => documents.join(" "))
}

test "branches match however their names are spelled" {
  expect peer_sets(["n/Summer_25/ann", "n/offers/bo", "s/summer-25/cy", "s/OFFERS/di"])
    == ["n/Summer_25/ann s/summer-25/cy", "n/offers/bo s/OFFERS/di"]
  expect name_key("Été 25") == name_key("été25")
}

test "a folder that only one store has belongs to the branch above it" {
  expect peer_sets(["n/25/ann/cv", "n/25/bo/cv", "n/old/x", "s/25/cy/cv"])
    == ["n/25/ann/cv n/25/bo/cv s/25/cy/cv", "n/old/x"]
}

test "two spellings in one store aren't a match" {
  expect peer_sets(["n/Old/a", "n/old/b", "s/c"]) == ["n/Old/a n/old/b s/c"]
}

test "a file that the stores share a name for is a branch of its own" {
  expect peer_sets(["n/25/ann", "n/25/poster", "s/25/bo", "s/25/poster"])
    == ["n/25/ann s/25/bo", "n/25/poster s/25/poster"]
}

test "a file's name matches only if most of the other stores have it, and never a folder's" {
  expect peer_sets(["a/form", "b/form", "c/form", "d/di"]) == ["a/form b/form c/form", "d/di"]
  expect peer_sets(["a/smith", "b/smith", "c/cy"]) == ["a/smith b/smith c/cy"]
  expect peer_sets(["a/smith", "a/ann", "b/smith/cv"]) == ["a/smith a/ann b/smith/cv"]
}

test "a name that under a tenth of the stores have is a coincidence" {
  smiths: List<Text> = ["s0/smith/cv", "s1/smith/cv"]
  expect peer_sets(smiths + List.filled_by(20, n => "s{n}/cv{n}")).size == 2
  expect peer_sets(smiths + List.filled_by(21, n => "s{n}/cv{n}")).size == 1
}

test "nothing is matched below a branch that isn't" {
  smiths: List<Text> = ["s0/smith/cv", "s1/smith/cv"]
  drive = drive_with_files(smiths + List.filled_by(21, n => "s{n}/cv{n}"))
  expect match_stores(drive, 1).parts.all(part => part.parent is none)
}

test "stores can be deeper, and what's above them has no peers" {
  expect peer_sets(["east/n/25/ann", "east/memo", "west/s/25/bo"], store_depth: 2)
    == ["east/n/25/ann west/s/25/bo"]
}

test "a group is a store's own only if no other store's folder has it" {
  drive = samples.drive_of(["./ 755 0", "a/ 750 1", "b/ 750 2", "c/ 750 2"])
  expect match_stores(drive, 1).stores.map(store => store.own_group) == [1, none, none]
}

fn expect_model_agrees(drive: Drive, store_depth: Int) {
  matches = match_stores(drive, store_depth)
  model = peers_model.locate(drive, store_depth)
  expect matches.placements.map(each => each.document) == model.map(each => each.document)

  // The program numbers the branches, so each number has to stand for one path, and no other.
  var paths = Map<Size, List<Text>>(), numbers = Map<List<Text>, Size>()
  for index, placement in matches.placements {
    part = matches.parts[placement.part]
    store = matches.stores[part.store]
    expect store.folder == model[index].store
    expect store.own_group == peers_model.own_group(drive, store.folder)
    expect paths.get_or_insert(part.branch, model[index].branch) == model[index].branch
    expect numbers.get_or_insert(model[index].branch, part.branch) == part.branch
  }

  has_peers = model.any(each => each.store != model[0].store)
  expect matches.compared_count() == if has_peers { model.size } else { 0 }
}

test "branches are matched as the plain model says" (seed: u64) {
  drawn = draw(seed)
  expect_model_agrees(drawn.drive(), drawn.store_depth)
}

// It takes more than 20 stores for a name that two have to be a coincidence.
test "the model agrees where there are enough stores for coincidences" {
  drawn = draw(u64(each(0..30)), max_stores: 45)
  expect_model_agrees(drawn.drive(), drawn.store_depth)
}
