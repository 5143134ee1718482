fn drops_left(take effort: Effort) -> Int {
  while not effort.is_spent() { effort.count_drop() }
  effort.drops_made
}

test "each chip that's given up halves the drops, but some are always left" {
  var effort = Effort.full()
  for expected in [800, 400, 200, 100, 50, 25, 25] {
    expect drops_left(effort) == expected
    effort = effort.after_giving_up()
  }
}

test "a fit wins drops back by its size, and always at least one" {
  (millimeters, expected) = each((0.5, 401), (4.0, 520), (20.0, 800))
  volume = (millimeters * F64(units_per_mm)).powi(3)
  expect drops_left(Effort.full().after_giving_up().after_fit(volume)) == expected
}

test "a crowd uses up this chip's drops, and not the next one's" {
  (neighbor_count, cost) = each((99, 0), (100, 1), (10_000, 10))
  var effort = Effort.full()
  effort.count_nudge(neighbor_count)
  expect drops_left(effort) == 800 - cost and effort.has_met_crowd() == (cost > 0)
  expect drops_left(effort.after_giving_up()) == 400
}
