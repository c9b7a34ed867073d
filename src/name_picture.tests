import ./story { Story }

fn marked(name: Str, places: [Point?]) -> Marked {
  Marked { story: Story { index: 0, name }, color: "red", places }
}

fn at(x: F64, y: F64) -> Point? { Point { x, y } }

fn offsets(flags: [Flag]) -> List<(F64, F64)> {
  flags.map(flag => (flag.offset().x, flag.offset().y))
}

test "a name is straight above its stone, or hangs below it where there's no sky" {
  stone = marked("Ruby", [none, at(300.0, 400.0), at(400.0, 110.0)])
  expect offsets(place([stone], 3, [])[0]) == [(0.0, -12.0), (0.0, 23.0)]
}

test "a passing stone's name gives way to a lying one's, and then goes back" {
  passing = marked("Ruby", [200.0, 500.0, 800.0].map(x => at(x, 385.0)))
  lying = marked("Jade", List.filled(3, at(500.0, 400.0)))
  [moved, kept] = place([passing, lying], 3, []) else panic("there are two")
  expect offsets(kept) == List.filled(3, (0.0, -27.0))
  expect offsets(moved).map(offset => offset == (0.0, -12.0)) == [true, false, true]
}

test "three short names in one heap each have a pole that crosses no other" {
  stones = List.filled(3, marked("Ruby", [at(500.0, 400.0)]))
  flags = place(stones, 1, []).map(each => each[0])
  for index, flag in flags {
    expect not flags[..index].any(other => flag.pole_crosses(other) or other.pole_crosses(flag))
  }
}

test "every stone has its name, however many and however long" {
  name = "W".repeat(each(1, 20, 200))
  stones = List.filled(40, marked(name, [at(80.0, 140.0)]))
  expect place(stones, 1, []).all(flags => flags.size == 1)
}
