// Matches branches across stores, by their paths below each store's folder.
import unicode
import ./drive { Drive, Group, Kind }

// `own_group` is the group of the store's folder, if no other store's folder has it.
pub data Store { folder: Size, own_group: Group? }

// One store's part of a matched branch. `parent` is the part above it, which comes earlier.
pub data Part { store: Size, branch: Size, parent: Size? }

// A document, the deepest matched part that it's in, and the nearest folder that's matched.
pub data Placement { document: Size, part: Size, folder: Size }

pub data Matches {
  stores: List<Store>,
  branch_count: Size,
  parts: List<Part>,
  placements: List<Placement>,
}

// Returns the number of documents that have another store to be compared with.
pub fn Matches.compared_count(self) -> Int {
  if @parts.count(part => part.parent is none) < 2 { 0 } else { @placements.size }
}

// A path below the stores' folders, and the number of stores that have documents there.
type Branch { parent: Size?, kind: Kind, store_count: Int = 0 }

// Where an entry is.
type Spot { store: Size, branch: Size }

// The stores are the folders that are `store_depth` levels below the top of the drive.
pub fn match_stores(drive: Drive, store_depth: Int) -> Matches {
  stores = find_stores(drive, store_depth)
  (branches, spots) = find_branches(drive, stores)
  var parts = List<Part>(), placements = List<Placement>(), part_at = Map<Spot, Size>()

  // For each folder in a store: the nearest matched folder, which may be itself, and that one's
  // part.
  var nearest = Map<Size, (Size, Size)>()
  for index, entry in drive.entries {
    spot = spots[index] else continue
    above = if entry.parent is some(parent) { nearest.get(parent) } else { none }
    var (folder, part) = above else (index, 0)
    if above is none or (entry.parent == folder and is_matched(branches, spot.branch)) {
      part = part_at.get_or_insert(spot, parts.size)
      if part == parts.size {
        parts.push(Part { store: spot.store, branch: spot.branch, parent: above?.1 })
      }

      if entry.kind == :folder { folder = index }
    }

    if entry.kind == :folder {
      nearest[index] = (folder, part)
    } else {
      placements.push(Placement { document: index, part, folder })
    }
  }

  Matches { stores, branch_count: branches.size, parts, placements }
}

// A name that few stores have, such as an applicant's, is taken for a coincidence. A file's has to
// be at most of the other stores, as a form's is, or two applications could excuse each other.
fn is_matched(branches: [Branch], index: Size) -> Bool {
  parent = branches[index].parent else return true
  count = branches[index].store_count
  above = branches[parent].store_count
  if branches[index].kind == :file { return (count - 1) * 2 > above - 1 }
  count >= 2 and count * 10 >= above
}

fn find_stores(drive: Drive, store_depth: Int) -> List<Store> {
  var depths = List<Int>(), folders = List<Size>(), uses = Map<Group, Int>()
  for index, entry in drive.entries {
    depths.push(if entry.parent is some(parent) { depths[parent] + 1 } else { 0 })
    if entry.kind == :folder and depths[index] == store_depth {
      folders.push(index)
      uses.increment(entry.group)
    }
  }

  folders.map(folder => {
    group = drive.entries[folder].group
    Store { folder, own_group: if uses[group] == 1 { group } else { none } }
  })
}

// Returns the branches, and a spot for each entry in a store that is a document or holds one.
fn find_branches(drive: Drive, stores: [Store]) -> (List<Branch>, List<Spot?>) {
  has_documents = find_documents(drive)
  var branches: List<Branch> = [Branch { parent: none, kind: :folder }]
  var spots = List.filled<Spot?>(drive.entries.size, none)
  for store, Store { folder, .. } in stores {
    if has_documents[folder] { spots[folder] = Spot { store, branch: 0 } }
  }

  var by_name = Map<(Size, Kind, Text), Size>(), seen = Set<Spot>()
  for index, entry in drive.entries {
    if has_documents[index] and entry.parent is some(parent) and spots[parent] is some(above) {
      key = (above.branch, entry.kind, name_key(entry.name))
      branch = by_name.get_or_insert(key, branches.size)
      if branch == branches.size {
        branches.push(Branch { parent: above.branch, kind: entry.kind })
      }

      spots[index] = Spot { store: above.store, branch }
    }

    if spots[index] is some(spot) and seen.add(spot) { branches[spot.branch].store_count += 1 }
  }

  (branches, spots)
}

// Returns, for each entry, whether there's a document in its branch.
fn find_documents(drive: Drive) -> List<Bool> {
  var found = drive.entries.map(entry => entry.kind == :file)
  for index, entry in reverse drive.entries {
    if found[index] and entry.parent is some(parent) { found[parent] = true }
  }

  found
}

// Each manager spells a folder's name in their own way, as in "Summer 2025" and "summer_2025".
fn name_key(name: Str) -> Text {
  unicode.name_key(name).replace(" ", "").replace("_", "").replace("-", "")
}
