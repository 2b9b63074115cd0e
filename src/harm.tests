// What the personnel office relies on, whatever the rules for matching and voting are.
import random
import ./access { Way }
import ./draws { draw_chain }
import ./drive { Drive, Entry }
import ./exposure
import ./kernel_model { Account, folders_above, possibly_let_in, really_let_in }
import ./matching
import ./peers_model { own_group }

// Returns the documents in each store's folder.
fn documents_by_store(drive: Drive) -> Map<Size, List<Size>> {
  var stores = Map<Size, List<Size>>()
  for index, entry in drive.entries {
    if entry.kind == :file {
      stores.get_or_insert(folders_above(drive, index).reversed()[1], []).push(index)
    }
  }

  stores
}

// Returns the documents that let in an account without some group, which most other stores ask for
// on every one of theirs. A store may ask for a group of its own in its place.
fn standing_out(drive: Drive, let_in: fn(Size) -> List<Account>) -> Set<Size> {
  stores = documents_by_store(drive)
  var found = Set<Size>()
  for group in 0..4 {
    careful = stores.keys().filter(store => {
      stores[store].flat_map(let_in).all(account => account.has(group))
    })

    if careful.size * 2 <= stores.size - 1 { continue }
    for store, documents in stores {
      keys = [group, own_group(drive, store) else group]
      found.extend(documents.filter(document => {
        let_in(document).any(account => not keys.any(key => account.has(key)))
      }))
    }
  }

  found
}

test "a document that lets in people whom most other stores shut out is reachable" (seed: u64) {
  drive = draw_chain(seed)
  findings = exposure.find_exposures(drive, matching.match_stores(drive, 1))
  for way in Way.all {
    for document in standing_out(drive, each => really_let_in(drive, way, each)) {
      expect findings[document].any(each => each.way == way and each.verdict is :reachable(_))
    }
  }
}

test "one that a list or a link may open to them is neither left out nor called safe" (seed: u64) {
  drive = draw_chain(seed)
  findings = exposure.find_exposures(drive, matching.match_stores(drive, 1))
  for way in Way.all {
    for document in standing_out(drive, each => possibly_let_in(drive, way, each)) {
      expect findings[document].any(each => each.way == way and each.verdict is not :behind(_))
    }
  }
}

fn renamed(drive: Drive, documents: [Size], name: Str) -> Drive {
  var changed = Drive.new()
  for index, entry in drive.entries {
    _ = changed.add(Entry { ..entry, name: if documents.has(index) { name } else { entry.name } })
  }

  changed.acl_folders = drive.acl_folders
  changed
}

test "it changes nothing if an applicant's name turns up at half of the other stores, or fewer" (
  seed: u64,
) {
  drive = draw_chain(seed)
  stores = documents_by_store(drive).values()
  var rng = random.new(seed)
  namesakes = rng.sample(stores, 1 + rng.between(1, (stores.size - 1) / 2)).map(all => all[0])
  twin = renamed(drive, namesakes, "smith")
  expect exposure.find_exposures(twin, matching.match_stores(twin, 1))
    == exposure.find_exposures(drive, matching.match_stores(drive, 1))
}
