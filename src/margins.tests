fn ice_over(from: Int, to: Int) -> Ice {
  var ice = Ice.new()
  for cell in from..to { ice.weather(cell, 1, 0) }
  ice
}

// Notes the years -10 to 40.
fn margins_of(ice_in: fn(Int) -> Ice) -> Margins {
  var margins = Margins(-10)
  for year in -10..=40 { margins.note(ice_in(year)) }
  margins
}

fn ridge_in(first_year: Int, last_year: Int) -> Ridge {
  (from, to) = (50_500_000, 51_500_000)
  Ridge {
    heap: Stretch { from, to },
    from,
    middle: 51_000_000,
    to,
    stones: 15,
    first_year,
    last_year,
  }
}

test "either end of the ice counts, if it's within a cell of the ridge" {
  for (from, to, has_paused) in [
    (0, 49, false),
    (0, 50, true),
    (0, 52, true),
    (0, 53, false),
    (51, 90, true),
    (0, 0, false),
    (0, 120, false),
  ] {
    expect margins_of(_ => ice_over(from, to)).has_paused_at(ridge_in(-10, 39)) == has_paused
  }
}

test "a pause takes ten years in a row, and has to overlap the ridge's own" {
  stay = margins_of(year => ice_over(0, if 10 <= year <= 20 { 51 } else { 90 }))
  expect stay.has_paused_at(ridge_in(-10, 10)) and not stay.has_paused_at(ridge_in(-10, 9))
  expect stay.has_paused_at(ridge_in(19, 39)) and not stay.has_paused_at(ridge_in(20, 39))

  visits = margins_of(year => ice_over(0, if year % 11 == 0 { 90 } else { 51 }))
  expect not visits.has_paused_at(ridge_in(-10, 39))
}

test "an end that wobbles across a cell's edge has paused, and one that swings a cell hasn't" {
  (tip, sign) = each((51, 1), (50, -1))
  for (tip_thickness, has_paused) in [(1, true), (100, false)] {
    margins = margins_of(year => {
      var ice = Ice.new()
      for back in 1..9 { ice.weather(tip - sign * back, 100, 0) }
      ice.weather(tip, tip_thickness * year.floor_mod(2), 0)
      ice
    })

    expect margins.has_paused_at(ridge_in(-10, 39)) == has_paused
  }
}

test "a visit lasts while either end of the ice is within three cells, at each new year" {
  heap = Stretch { from: 50_000_000, to: 51_000_000 }
  for (from, to, is_near) in [
    (0, 46, false),
    (0, 47, true),
    (0, 54, true),
    (0, 55, false),
    (54, 90, true),
    (55, 90, false),
    (0, 0, false),
    (0, 120, false),
  ] {
    margins = margins_of(year => if year == 20 { ice_over(from, to) } else { ice_over(0, 50) })
    expect margins.end_of_visit(heap, -10) == if is_near { 40 } else { 19 }
    expect margins.end_of_visit(heap, 20) == 40
  }
}
