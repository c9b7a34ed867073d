// Where the ice has ended, year by year. Stones alone can't tell a pause from a front that swept
// past twice, or that melted steadily back through a clump of them.
import ./ice { Ice }
import ./ridges { Ridge, Stretch }
import ./stone { per_cell }
import ./valley { Year, cell_count }

const min_pause_years = 10

// The ice's visit to a heap ends when it has no edge within this many cells.
const visit_cells = 3.0

// `yearly` has the places at which ice met bare ground as each year began, in cells from the head.
// There are more than one if the glacier is in pieces.
pub type Margins { first_year: Year, yearly: List<List<F64>> = [] }

pub fn Margins.new(first_year: Year) -> Margins { Margins { first_year } }

// Adds the next year.
pub fn Margins.note(edit self, ice: Ice) {
  var edges = List<F64>()
  for cell in 1..cell_count {
    (has_ice_above, has_ice) = (ice.thickness[cell - 1] > 0, ice.thickness[cell] > 0)
    if has_ice_above and not has_ice {
      edges.push(F64(cell - 1) + ice.share_covered(cell - 1, max(cell - 2, 0)))
    } else if has_ice and not has_ice_above {
      edges.push(F64(cell + 1) - ice.share_covered(cell, min(cell + 1, cell_count - 1)))
    }
  }

  @yearly.push(edges)
}

// Returns whether the ice ended within three cells of a heap as a year began.
pub fn Margins.was_near(self, heap: Stretch, year: Int) -> Bool {
  if year < @first_year or year >= @first_year + @yearly.size { return false }

  (from, to) = (F64(heap.from) / F64(per_cell), F64(heap.to) / F64(per_cell))
  @yearly[year - @first_year].any(edge => from - visit_cells <= edge <= to + visit_cells)
}

// Returns the last year of the visit to a heap that's under way in `year`.
pub fn Margins.end_of_visit(self, heap: Stretch, year: Year) -> Year {
  claim result >= year and not @was_near(heap, result + 1)
  claim every each in year..result { @was_near(heap, each + 1) }

  var last = year
  while @was_near(heap, last + 1) { last += 1 }

  last
}

// Returns whether the ice ended within a cell of a ridge, and moved less than a cell, in some ten
// years that overlap the ridge's own.
pub fn Margins.has_paused_at(self, ridge: Ridge) -> Bool {
  (from, to) = (F64(ridge.from) / F64(per_cell) - 1.0, F64(ridge.to) / F64(per_cell) + 1.0)
  earliest = max(ridge.first_year - @first_year - min_pause_years + 1, 0)
  latest = min(ridge.last_year - @first_year, @yearly.size - min_pause_years - 1)
  for start in earliest..latest + 1 {
    years = @yearly[start..start + min_pause_years + 1]
    if years.any(edges => edges.any(edge => from <= edge <= to and stays_by(years, edge))) {
      return true
    }
  }

  false
}

// Whether every year has an edge in the cell's width that begins at `low`.
fn stays_by(years: [List<F64>], low: F64) -> Bool {
  years.all(edges => edges.any(edge => low <= edge < low + 1.0))
}
