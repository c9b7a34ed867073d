fn ice_over(from: Int, to: Int) -> Ice {
  var ice = Ice.new()
  for cell in from..to { ice.weather(cell, 1, 0) }
  ice
}

fn ridge_in(first_year: Int, last_year: Int) -> Ridge {
  Ridge { from: 50_500_000, middle: 51_000_000, to: 51_500_000, stones: 15, first_year, last_year }
}

test "either end of the ice counts, if it's within a cell of the ridge" {
  for (from, to, years) in [
    (0, 49, 0),
    (0, 50, 2),
    (0, 52, 2),
    (0, 53, 0),
    (51, 90, 2),
    (0, 0, 0),
    (0, 120, 0),
  ] {
    var margins = Margins(1900)
    for _ in 0..2 { margins.note(ice_over(from, to)) }
    expect margins.years_beside(ridge_in(1900, 1900)) == years
  }
}

test "only the ridge's own years count" {
  var margins = Margins(-10)
  for year in -10..=30 {
    margins.note(ice_over(0, if 0 <= year <= 20 { 51 } else { 90 }))
  }

  expect margins.years_beside(ridge_in(-10, 29)) == 21
  expect margins.years_beside(ridge_in(5, 9)) == 6 and margins.years_beside(ridge_in(21, 29)) == 0
}
