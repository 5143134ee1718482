// Finds the tiles that other runs left in the folder, which may be of another slab.
import ./recipe { Depth, Millimeters, max_thickness }
import ./report { tile_name }

// Returns the depth of each tile among `names` that isn't one of `own`, from the shallowest.
pub fn among(names: [Text], own: [Depth]) -> List<Depth> {
  claim result.is_sorted()
  claim every depth in result { names.has(tile_name(depth)) and not own.has(depth) }
  claim every name in names {
    if depth_of(name) is some(depth) { own.has(depth) or result.has(depth) }
  }

  saved = Set.of(own)
  names.filter_map(name => depth_of(name)).filter(depth => not saved.has(depth)).sorted()
}

// Returns none unless a run could have given a tile this very name.
fn depth_of(name: Str) -> Depth? {
  depth = try Depth.of(try Millimeters.read(name.trim_prefix("tile-").trim_suffix("mm.ppm")))
  if tile_name(depth) == name and depth < max_thickness { depth } else { none }
}
