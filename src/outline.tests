import random
import ./helpers { at, diamond }
import ./shapes { Shape }

test "a chip that's above or below the cut has no outline" {
  chip = diamond(at(500, 500, 500), 100)
  expect outline(chip, 399).is_empty() and outline(chip, 601).is_empty()
  expect outline(chip, 500).has((600, 500)) and outline(chip, 500).has((500, 400))
}

test "an outline has the area of the points that the chip holds, and the same middle" {
  var rng = random.new(each(1, 2, 3))
  stone = each(Shape.all).break_stone(1000.0, edit rng).stone
  chip = Chip(0, Frozen.of(stone), at(3000, 5000, 2000))
  corners = outline(chip, 2060)

  var count = 0, sum_x = 0, sum_y = 0
  for x in chip.bounds.low.x..=chip.bounds.high.x by 10 {
    for y in chip.bounds.low.y..=chip.bounds.high.y by 10 {
      if chip.contains(at(x, y, 2060)) { (count, sum_x, sum_y) = (count + 1, sum_x + x, sum_y + y) }
    }
  }

  // These are the shoelace formulas for an area and its centroid.
  var twice_area = 0, moment_x = 0, moment_y = 0
  for index, (x, y) in corners {
    (next_x, next_y) = corners[(index + 1) % corners.size]
    cross = x * next_y - next_x * y
    twice_area += cross
    moment_x += (x + next_x) * cross
    moment_y += (y + next_y) * cross
  }

  expect 0.99 < F64(twice_area) / F64(2 * count * 10 * 10) < 1.01
  expect (moment_x / (3 * twice_area) - sum_x / count).abs() <= 5
  expect (moment_y / (3 * twice_area) - sum_y / count).abs() <= 5
}
