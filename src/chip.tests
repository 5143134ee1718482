import ./geometry { rounded }
import ./helpers { at, diamond }

test "a chip holds its center and corners, but not the corners of its box" {
  chip = diamond(at(500, 600, 700), 100)
  expect chip.contains(at(500, 600, 700))
  expect chip.contains(at(600, 600, 700)) and chip.contains(at(500, 600, 600))
  expect not chip.contains(at(601, 600, 700))
  expect chip.contains(at(533, 633, 733)) and not chip.contains(at(545, 645, 745))
}

test "chips that share just one corner aren't clear of each other" {
  chip = diamond(at(0, 0, 0), 100)
  expect not chip.is_clear_of(diamond(at(200, 0, 0), 100))
  expect chip.is_clear_of(diamond(at(201, 0, 0), 100))
}

test "chips can lie face to face, though their boxes overlap" {
  chip = diamond(at(0, 0, 0), 100)
  expect chip.is_clear_of(diamond(at(80, 80, 80), 100))
  expect not chip.is_clear_of(diamond(at(60, 60, 60), 100))
}

test "a chip inside another isn't clear of it" {
  (large, small) = (diamond(at(0, 0, 0), 1000), diamond(at(10, 20, 30), 5))
  expect not large.is_clear_of(small) and not small.is_clear_of(large)
}

test "a chip's escape takes it clear, by a short way" (x: i8, y: i8, z: i8) {
  other = diamond(at(0, 0, 0), 100)
  chip = diamond(at(x, y, z), 60)
  escape = chip.escape_from(other)
  expect (escape is none) == chip.is_clear_of(other)

  step = escape else return
  expect step.length() < 110.0
  move = at(rounded(step.x), rounded(step.y), rounded(step.z))
  expect diamond(chip.center.plus(move), 60).is_clear_of(other)
}
