test "rounding never decides whether a rate's layer fills a slab, of any thickness" {
  for thickness in 100..=max_thickness.units {
    least_rate = (27 * thickness).ceil_div(10)
    expect layer_thickness(Amount.units(least_rate)) >= F64(thickness)
    expect layer_thickness(Amount.units(least_rate - 1)) < F64(thickness)
  }
}
