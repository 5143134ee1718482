import ./helpers { at, diamond }

test "a chip is refused if it touches another, or sticks out" {
  var slab = Slab(at(1000, 1000, 400), 70)
  expect slab.place(diamond(at(100, 100, 100), 100))
  expect not slab.place(diamond(at(300, 100, 100), 100))
  expect slab.place(diamond(at(301, 100, 100), 100))
  expect not slab.place(diamond(at(700, 700, 99), 100))
  expect not slab.place(diamond(at(700, 700, 301), 100))
  expect not slab.place(diamond(at(901, 700, 200), 100))
  expect slab.place(diamond(at(900, 700, 300), 100))
  expect slab.chips.size == 3
}

test "a point is in a chip or in the cement" {
  var slab = Slab(at(1000, 1000, 400), 70)
  expect slab.place(diamond(at(100, 100, 100), 100)) and slab.place(diamond(at(500, 500, 200), 150))
  expect slab.chip_at(at(100, 100, 0)) == 0 and slab.chip_at(at(650, 500, 200)) == 1
  expect slab.chip_at(at(640, 640, 200)) is none and slab.chip_at(at(-5, 5000, 0)) is none
}

test "each chip that's near is found just once" (
  chips: List<(u8, u8, u8, u8)>,
  cell_size: u8,
  skipped: u8,
) {
  var slab = Slab(at(320, 320, 320), Int(cell_size) + 20)
  for (x, y, z, radius) in chips {
    center = at(Int(x) + 50, Int(y) + 50, Int(z) + 50)
    (bounds, first) = (diamond(center, radius).bounds, skipped % (slab.chips.size + 1))
    near = slab.chips_near(bounds, first)
    for index, chip in slab.chips {
      expect near.count(found => found == index)
        == Int(index >= first and chip.bounds.meets(bounds))
    }

    _ = slab.place(diamond(center, Int(radius) / 4))
  }
}

test "the cells never change whether a chip fits" (chips: List<(u8, u8, u8, u8)>, cell_size: u8) {
  var slab = Slab(at(320, 320, 320), Int(cell_size) + 20)
  for (x, y, z, radius) in chips {
    chip = diamond(at(Int(x) + 50, Int(y) + 50, Int(z) + 50), Int(radius) / 4)
    fits = slab.bounds.encloses(chip.bounds) and slab.chips.all(other => chip.is_clear_of(other))
    expect slab.place(chip) == fits
  }
}
