// Places that visitors know, and the years in which the ice covered them.
import ./ice { per_meter }
import ./valley { Cell, cell_count }

// Returns the cell that's this far along a valley. A boundary belongs to the cell farther from the
// head, and the foot to the last.
pub fn cell_at_distance(distance: F64, length: F64) -> Cell {
  // A boundary that's written in decimals can come out a rounding error short.
  (distance * F64(cell_count) / length + 1e-12).floor().to_int_clamped(0, cell_count - 1)
}

pub data Landmark { name: Text, distance: F64, cell: Cell }

// Both years are included.
pub data Span { first: Int, last: Int }

pub spec fn has_year(spans: [Span], year: Int) -> Bool {
  any span in spans { span.first <= year <= span.last }
}

// They're in order, and there's a year between each and the next.
pub spec fn are_separate(spans: [Span]) -> Bool {
  (every span in spans { span.first <= span.last })
    and every index in 1..spans.size { spans[index - 1].last + 1 < spans[index].first }
}

// Returns the runs of years with at least a meter of ice, given its thickness in each year from
// `first_year` on.
pub fn spans_under_ice(depths: [Int], first_year: Int) -> List<Span> {
  claim every index in 0..depths.size {
    has_year(result, first_year + index) == (depths[index] >= 1_000_000)
  }

  claim every span in result {
    first_year <= span.first and span.last < first_year + depths.size
  }

  claim are_separate(result)

  var spans = List<Span>()
  for index, depth in depths {
    if depth < per_meter { continue }

    year = first_year + index
    if spans.last() is some(span) and span.last == year - 1 {
      spans[spans.size - 1].last = year
    } else {
      spans.push(Span { first: year, last: year })
    }
  }

  spans
}

test "a meter of ice covers a landmark, and any less doesn't" {
  expect spans_under_ice([1_000_000, 999_999, 0, 5_000_000, 1_000_000], -1)
    == [Span { first: -1, last: -1 }, Span { first: 2, last: 3 }]
  expect spans_under_ice([], 0) == []
}
