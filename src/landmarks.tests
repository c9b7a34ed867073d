type Decimeters = Int where 1000 <= it <= 10_000_000

// Reads ten-thousandths of a meter as the valley file would.
fn meters(amount: Int) -> F64 {
  "{amount / 10_000}.{(amount % 10_000).zero_pad(4)}".to_float() else panic("it's a number")
}

test "in a valley of any length, a boundary belongs to the cell below it" (decimeters: Decimeters) {
  // The cells of this valley end at whole ten-thousandths of a meter.
  width = decimeters / 3 * 25
  length = meters(120 * width)
  for cell in 1..120 {
    expect cell_at_distance(meters(cell * width), length) == cell
    expect cell_at_distance(meters(cell * width - 1), length) == cell - 1
  }

  expect cell_at_distance(0.0, length) == 0 and cell_at_distance(length, length) == 119
}

test "a boundary of cells that are no whole number of meters wide" {
  for cell in 0..120 by 3 { expect cell_at_distance(F64(cell / 3 * 125), 5000.0) == cell }
}
