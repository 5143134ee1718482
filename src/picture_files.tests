test "other runs' tiles are found, from the shallowest" {
  names: List<Text> = [
    "tile-0.5mm.ppm", "tile-0mm.ppm", "tile-10mm.ppm", "tile-2mm.ppm", "tile-3mm.ppm",
  ]
  expect stale_tiles(names, [3, 4]) == [0, 0.5, 2, 10]
  expect stale_tiles(names, [0, 0.5, 2, 3, 10]).is_empty()
}

test "a tile is found at every depth that can be cut" {
  depths = List.filled_by(50_000, units => Depth(Millimeters.units(units)))
  expect stale_tiles(depths.map(depth => tile_name(depth)).sorted(), []) == depths
}

test "a name that no run could have given isn't a tile's" {
  depths = [
    "02", "2.0", "2.50", "2.", ".5", "+2", "-2", "-0", "2e0", "2.005", " 2", "", "500", "501",
  ]
  expect stale_tiles(depths.map(depth => "tile-{depth}mm.ppm"), []).is_empty()

  name =
    each("notes.txt", "sheet.svg", "2", "tile-2", "2mm.ppm", "Tile-2mm.ppm", "tile-2mm.ppm.bak")
  expect stale_tiles(["{name}"], []).is_empty()
}
