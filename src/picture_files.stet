// Names the pictures that a run saves in its folder, and reads those names back.
import ./recipe { Depth, Millimeters, max_thickness, mm }

pub fn tile_name(depth: Depth) -> Text { "tile-{mm(depth)}mm.ppm" }

// Returns none unless a run could have given a tile this very name.
fn depth_of(name: Str) -> Depth? {
  depth = try Depth.of(try Millimeters.read(name.trim_prefix("tile-").trim_suffix("mm.ppm")))
  if tile_name(depth) == name and depth < max_thickness { depth } else { none }
}

pub fn tile_path(folder: Path, depth: Depth) -> Path { picture_path(folder, tile_name(depth)) }
pub fn sheet_path(folder: Path) -> Path { picture_path(folder, "sheet.svg") }

// The name goes in as data, so `io.save` refuses a link there. It would follow one whose name was
// written out in the path.
fn picture_path(folder: Path, name: Str) -> Path { "{folder}/{name}" }

// A stale tile is one that another run saved, so it may be of another slab. This returns the depth
// of each tile among `names` that isn't one of `own`, from the shallowest.
pub fn stale_tiles(names: [Text], own: [Depth]) -> List<Depth> {
  claim result.is_sorted()
  claim every depth in result { names.has(tile_name(depth)) and not own.has(depth) }
  claim every name in names {
    if depth_of(name) is some(depth) { own.has(depth) or result.has(depth) }
  }

  saved = Set.of(own)
  names.filter_map(name => depth_of(name)).filter(depth => not saved.has(depth)).sorted()
}
