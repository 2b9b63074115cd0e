// Draws hiring drives from a seed. Each has its own habits, which some entries depart from, so that
// there are norms, exceptions and ties. Few names and groups are used, so that they often coincide.
import random
import ./drive { Drive }
import ./samples { drive_of }

// `lines` are as for `drive_of`, and use the groups 0 to 3.
pub data Draw { lines: List<Text>, store_depth: Int }

pub fn Draw.drive(self) -> Drive { drive_of(@lines) }

const folder_modes = [0o750, 0o750, 0o700, 0o751, 0o755, 0o770, 0o705, 0o777, 0o1777]
const file_modes = [0o640, 0o640, 0o600, 0o644, 0o644, 0o660, 0o604, 0o666]
const shared_names: List<Text> = ["new_25", "New-25", "NEW25", "old", "Old", "cv"]

type Artist {
  rng: random.Rng,
  folder_mode: Int,
  file_mode: Int,
  untidiness: F64,
  lines: List<Text> = [],
}

pub fn draw(seed: u64, max_stores: Int = 5) -> Draw {
  var rng = random.new(seed)
  folder_mode = folder_modes[rng.below(folder_modes.size)]
  file_mode = file_modes[rng.below(file_modes.size)]
  untidiness = [0.05, 0.2, 0.5][rng.below(3)]
  store_count = rng.between(1, max_stores)
  has_regions = rng.chance(0.25)
  has_own_groups = rng.chance(0.3)

  var artist = Artist { rng, folder_mode, file_mode, untidiness }
  artist.add_folder("./", 0o755, 0)
  if artist.rng.chance(0.3) { artist.add_file("memo", 0) }
  regions: List<Text> = if has_regions { ["east/", "west/"] } else { [""] }
  if has_regions {
    for region in regions { artist.add_folder(region, 0o755, 0) }
  }

  for store in 0..store_count {
    path = "{regions[store % regions.size]}store{store}/"
    artist.add_branch(path, if has_own_groups { store % 4 } else { 1 }, levels: 2)
  }

  Draw { lines: artist.lines, store_depth: if has_regions { 2 } else { 1 } }
}

// Draws three to seven stores that each have a folder for one season. No two documents share a
// name.
pub fn draw_chain(seed: u64) -> Drive {
  var rng = random.new(seed)
  store_mode = folder_modes[rng.below(folder_modes.size)]
  folder_mode = folder_modes[rng.below(folder_modes.size)]
  file_mode = file_modes[rng.below(file_modes.size)]
  file_group = rng.between(1, 2)
  untidiness = [0.05, 0.2][rng.below(2)]
  has_assorted_groups = rng.chance(0.5)

  var artist = Artist { rng, folder_mode, file_mode, untidiness }
  artist.add_folder("./", 0o755, 0)
  for store in 0..artist.rng.between(3, 7) {
    store_group = if has_assorted_groups { artist.rng.below(4) } else { 1 }
    artist.add_folder("store{store}/", store_mode, store_group)
    artist.add_folder("store{store}/25/", folder_mode, 1)
    for _ in 0..artist.rng.between(1, 3) {
      artist.add_file("store{store}/25/n{artist.lines.size}", file_group)
    }
  }

  drive_of(artist.lines)
}

fn Artist.add_branch(edit self, path: Str, group: Int, levels: Int) {
  @add_folder(path, @folder_mode, group)
  var names = Set<Text>()
  for _ in 0..@rng.between(levels / 2, 4) {
    is_shared = @rng.chance(0.5)
    name = if is_shared { shared_names[@rng.below(shared_names.size)] } else { "n{@lines.size}" }
    if not names.add(name) { continue }
    if levels > 0 and @rng.chance(0.5) {
      @add_branch("{path}{name}/", group, levels - 1)
    } else if @rng.chance(0.05) {
      @lines.push("{path}{name}@ 777 {@draw_group(group)}")
    } else {
      @add_file("{path}{name}", group)
    }
  }
}

fn Artist.add_folder(edit self, path: Str, usual_mode: Int, usual_group: Int) {
  mode = @draw_mode(usual_mode, folder_modes)
  @add_line(path, mode, usual_group, if @rng.chance(@untidiness) { " acl" } else { "" })
}

fn Artist.add_file(edit self, path: Str, usual_group: Int) {
  mode = @draw_mode(@file_mode, file_modes)
  @add_line(path, mode, usual_group, if @rng.chance(@untidiness / 3.0) { " linked" } else { "" })
}

fn Artist.add_line(edit self, path: Str, mode: Int, usual_group: Int, remark: Str) {
  group = @draw_group(usual_group)
  @lines.push("{path} {mode.to_radix(8, 3)} {group}{remark}")
}

fn Artist.draw_mode(edit self, usual: Int, common: [Int]) -> Int {
  if not @rng.chance(@untidiness) { return usual }
  if @rng.chance(0.2) { @rng.below(0o10000) } else { common[@rng.below(common.size)] }
}

fn Artist.draw_group(edit self, usual: Int) -> Int {
  if @rng.chance(@untidiness / 2.0) { @rng.below(4) } else { usual }
}
