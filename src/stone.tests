// Returns even ice of the given thickness.
fn slab(meters: Int) -> Ice {
  var ice = Ice.new()
  for cell in 0..cell_count { ice.weather(cell, meters * per_meter, 0) }
  ice
}

// A step in which ice 100 m thick goes a tenth of a cell, on average.
fn creep() -> Motion {
  Motion {
    ticks: 1,
    before: List.filled(cell_count, 100.0),
    crossed: List.filled(cell_count, 10.0),
  }
}

fn step_from(place: Place, meters_after: Int) -> Stone {
  Stone { position: 5_000_000, place }.after_step(creep(), slab(meters_after), 1850)
}

test "a stone on top outruns one at the bed" {
  expect step_from(:on_ice, 100) == Stone { position: 5_115_000, place: :on_ice }
  expect step_from(:in_ice(1), 100) == Stone { position: 5_040_000, place: :in_ice(1) }
}

test "a stone goes toward the head if its ice does, and slows where two flows meet" {
  backward = Motion { ..creep(), crossed: List.filled(cell_count, -10.0) }
  stone = Stone { position: 5_250_000, place: :on_ice }
  expect stone.after_step(backward, slab(100), 1850).position == 5_135_000

  // The stone is a quarter of the way across its cell, so the upper edge counts three times over.
  meeting = Motion {
    ..creep(),
    crossed: List.filled_by(cell_count, cell => if cell < 5 { 10.0 } else { -10.0 }),
  }

  expect stone.after_step(meeting, slab(100), 1850).position == 5_307_500
}

test "snow buries a stone, and melting uncovers it and then drops it" {
  expect step_from(:on_ice, 125).place == :in_ice(800_000)
  expect step_from(:in_ice(800_000), 90).place == :in_ice(888_889)
  expect step_from(:in_ice(800_000), 80).place == :on_ice
  expect step_from(:on_ice, 0).place == :on_ground(:deposited(1850))
}

test "thick ice picks a stone up, and thin ice leaves it lying" {
  expect step_from(:on_ground(:deposited(1800)), 9).place == :on_ground(:deposited(1800))
  expect step_from(:on_ground(:deposited(1800)), 10).place is :in_ice(_)
  expect step_from(:on_ground(:fell), 10).place is :in_ice(_)
}

test "a stone whose ice leaves the valley stays at the foot" {
  stone = Stone { position: valley_end - 9, place: :on_ice }.after_step(creep(), slab(100), 1850)
  expect stone == Stone { position: valley_end - 1, place: :on_ground(:reached_foot) }
  expect stone.after_step(creep(), slab(100), 1851) == stone
}

test "a stone lands on the ice if there is any" {
  expect Stone.fallen_at(7, slab(1)).place == :on_ice
  expect Stone.fallen_at(7, slab(0)).place == :on_ground(:fell)
}
