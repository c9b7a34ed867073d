// Where the ice has ended, year by year. Stones alone can't tell a pause from a front that swept
// past twice, and dropped some each time.
import ./ice { Ice }
import ./ridges { Ridge }
import ./stone { per_cell }
import ./valley { Year, cell_count }

// `yearly` has the positions at which ice met bare ground, as each year began. There are more
// than one if the glacier is in pieces.
pub type Margins { first_year: Year, yearly: List<List<Int>> = [] }

pub fn Margins.new(first_year: Year) -> Margins { Margins { first_year } }

// Adds the next year.
pub fn Margins.note(edit self, ice: Ice) {
  var positions = List<Int>()
  for cell in 1..cell_count {
    if (ice.thickness[cell - 1] > 0) != (ice.thickness[cell] > 0) {
      positions.push(cell * per_cell)
    }
  }

  @yearly.push(positions)
}

// Counts the times that the ice ended within a cell of a ridge, from the start of its first year
// to the end of its last.
pub fn Margins.years_beside(self, ridge: Ridge) -> Int {
  @yearly[ridge.first_year - @first_year..ridge.last_year - @first_year + 2].count(
    positions => positions.any(at => ridge.from - per_cell <= at <= ridge.to + per_cell)
  )
}
