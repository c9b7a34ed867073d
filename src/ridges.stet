// Finds and dates the ridges of stones, as a geologist would: from what lies on the ground, and
// from where the ice has been.
import ./margins { Margins }
import ./stone { Position, Stone, per_cell }
import ./valley { Year, cell_count }

// A heap is a stretch of this many cells, or fewer.
const ridge_cells = 3

pub type MinStones = Int where it >= 1
pub const usual_min_stones = 15

// The positions of a heap's first and last stones.
pub data Stretch { from: Int, to: Int }

// The stones of a heap that one visit of the ice left. `from`, `middle` and `to` are the positions
// of the first, middle and last of them.
pub data Ridge {
  heap: Stretch,
  from: Int,
  middle: Int,
  to: Int,
  stones: Int,
  first_year: Year,
  last_year: Year,
}

// The claims are in terms of these, and not of the lists that the search uses.
spec fn is_in_heap(entry: Stone?, heap: Stretch) -> Bool {
  entry is some(stone)
    and stone.place is :on_ground(:deposited(_))
    and heap.from <= stone.position <= heap.to
}

spec fn date_of(entry: Stone?) -> Int {
  if entry is some(stone) and stone.place is :on_ground(:deposited(year)) { year } else { 0 }
}

spec fn came_in(entry: Stone?, heap: Stretch, first_year: Int, last_year: Int) -> Bool {
  is_in_heap(entry, heap) and first_year <= date_of(entry) <= last_year
}

pub spec fn lies_in(entry: Stone?, ridge: Ridge) -> Bool {
  came_in(entry, ridge.heap, ridge.first_year, ridge.last_year)
}

pub spec fn came_before(entry: Stone?, ridge: Ridge, year: Int) -> Bool {
  lies_in(entry, ridge) and date_of(entry) < year
}

// The ridge's label tells the truth: that many stones were deposited there in those years, and some
// came in the first year and in the last.
pub spec fn is_true_to(ridge: Ridge, stones: [Stone?]) -> Bool {
  ridge.stones == stones.count(entry => lies_in(entry, ridge))
    and (any entry in stones { lies_in(entry, ridge) and date_of(entry) == ridge.first_year })
    and (any entry in stones { lies_in(entry, ridge) and date_of(entry) == ridge.last_year })
}

spec fn is_narrow(heap: Stretch) -> Bool { heap.from <= heap.to < heap.from + 3 * per_cell }

// Its heap lies within three cells, and its middle, where its label points, is in the heap.
pub spec fn is_compact(ridge: Ridge) -> Bool {
  ridge.heap.from <= ridge.from <= ridge.middle <= ridge.to <= ridge.heap.to
    and is_narrow(ridge.heap)
}

// The ice was away from the heap at some new year between stones of these two years.
spec fn went_away(margins: Margins, heap: Stretch, earlier: Int, later: Int) -> Bool {
  any year in earlier..later { not margins.was_near(heap, year + 1) }
}

// The ice never went away between its first stone and its last, and did between those and each
// other stone of its heap.
pub spec fn is_one_visit(ridge: Ridge, stones: [Stone?], margins: Margins) -> Bool {
  not went_away(margins, ridge.heap, ridge.first_year, ridge.last_year) and every entry in stones {
    not is_in_heap(entry, ridge.heap)
      or lies_in(entry, ridge)
      or went_away(margins, ridge.heap, date_of(entry), ridge.first_year)
      or went_away(margins, ridge.heap, ridge.last_year, date_of(entry))
  }
}

// No stone can count in two of them.
pub spec fn are_apart(ridges: [Ridge]) -> Bool {
  every later in 0..ridges.size {
    every earlier in 0..later { is_before(ridges[earlier], ridges[later]) }
  }
}

spec fn is_before(one: Ridge, other: Ridge) -> Bool {
  other.heap.to < one.heap.from or (one.heap == other.heap and one.last_year < other.first_year)
}

data Deposit { year: Year, position: Position }

fn deposit_in(entry: Stone?, heap: Stretch) -> Deposit? {
  stone = try entry
  :on_ground(:deposited(year)) = stone.place else return none
  if heap.from <= stone.position <= heap.to {
    Deposit { year, position: stone.position }
  } else {
    none
  }
}

// Counts the ridge's own stones that were left before a year began. `stones` are those that it was
// found among, so one that the ice took back is never counted.
pub fn Ridge.stones_before(self, year: Int, stones: [Stone?]) -> Int {
  claim result == stones.count(entry => came_before(entry, self, year))
  claim if is_true_to(self, stones) {
    result <= @stones
      and (result > 0) == (year > @first_year)
      and (result == @stones) == (year > @last_year)
  }

  stones.count(entry => {
    deposit_in(entry, @heap) is some(deposit)
      and @first_year <= deposit.year <= @last_year
      and deposit.year < year
  })
}

// Counts and dates the stones that came to a heap from `first_year` to `end_year`.
fn survey(stones: [Stone?], heap: Stretch, first_year: Year, end_year: Year) -> Ridge {
  proved require first_year <= end_year
  proved require any entry in stones { is_in_heap(entry, heap) and date_of(entry) == first_year }
  claim is_true_to(result, stones) and result.heap == heap
  claim first_year == result.first_year <= result.last_year <= end_year
  claim heap.from <= result.from <= result.middle <= result.to <= heap.to
  claim every entry in stones {
    if came_in(entry, heap, first_year, end_year) { date_of(entry) <= result.last_year }
  }

  var positions = List<Int>(), last_year = first_year
  for index, entry in stones {
    invariant positions.size
      == stones[..index].count(each => came_in(each, heap, first_year, end_year))
    invariant first_year <= last_year <= end_year
    invariant any each in stones { is_in_heap(each, heap) and date_of(each) == last_year }
    invariant every each in stones[..index] {
      if came_in(each, heap, first_year, end_year) { date_of(each) <= last_year }
    }

    deposit = deposit_in(entry, heap) else continue
    if first_year <= deposit.year <= end_year {
      positions.push(deposit.position)
      last_year = max(last_year, deposit.year)
    }
  }

  positions.sort()
  Ridge {
    heap,
    from: positions[0],
    middle: positions[positions.size / 2],
    to: positions[positions.size - 1],
    stones: positions.size,
    first_year,
    last_year,
  }
}

// Divides a heap wherever the ice went away between one stone and the next. The oldest is first.
fn visits_to(heap: Stretch, stones: [Stone?], margins: Margins) -> List<Ridge> {
  claim every ridge in result { ridge.heap == heap and is_true_to(ridge, stones) }
  claim every ridge in result {
    heap.from <= ridge.from <= ridge.middle <= ridge.to <= heap.to
  }

  claim every ridge in result { is_one_visit(ridge, stones, margins) }
  claim are_apart(result)

  years = stones.filter_map(entry => deposit_in(entry, heap)?.year).sorted()
  var visits = List<Ridge>(), end = Int.min_value()
  for index, year in years {
    invariant index == 0 or not margins.was_near(heap, end + 1)
    invariant index > 0 or end == Int.min_value()
    invariant every ridge in visits { ridge.last_year <= end }

    // A later visit leaves the earlier ones as they were surveyed.
    invariant every ridge in visits { ridge.heap == heap and is_true_to(ridge, stones) }

    if year <= end { continue }

    // Every older stone came before the last visit ended.
    prove every entry in stones {
      if is_in_heap(entry, heap) and date_of(entry) < year {
        went_away(margins, heap, date_of(entry), year)
      }
    }

    end = margins.end_of_visit(heap, year)
    visits.push(survey(stones, heap, year, end))
  }

  visits
}

// Returns the stretches that stand out from the ground on both sides, from the foot up, leaving out
// any that overlap a fuller one. A front that retreats steadily leaves an even sheet of stones,
// which has no such stretch however many it holds.
fn heaps(stones: [Stone?]) -> List<Stretch> {
  claim every heap in result { is_narrow(heap) }
  claim every later in 0..result.size {
    every earlier in 0..later { result[later].to < result[earlier].from }
  }

  positions = stones
    .filter_map(entry => if entry?.place is some(:on_ground(:deposited(_))) {
      entry?.position
    } else {
      none
    })
    .sorted()

  // Most stones are dropped just where the ice ends, at a cell's edge. So a stretch is of whole
  // cells, since any other could split one heap and take in part of the next.
  var stretches = List<(Stretch, Int)>()  // with how many stones each holds
  for first in 0..cell_count {
    invariant every each in stretches { is_narrow(each.0) }

    for cells in 1..=ridge_cells {
      start = count_before(positions, first * per_cell)
      end = count_before(positions, (first + cells) * per_cell)
      flanks = flank(positions, first - ridge_cells) + flank(positions, first + cells)

      // It has three times the mean of its two flanks.
      if start < end and 2 * (end - start) >= 3 * flanks {
        stretches.push((Stretch { from: positions[start], to: positions[end - 1] }, end - start))
      }
    }
  }

  var chosen = List<Stretch>()
  for (stretch, _) in stretches.sorted_by(((each, count)) => (-count, each.to - each.from)) {
    invariant every each in chosen { is_narrow(each) }
    invariant every later in 0..chosen.size {
      every earlier in 0..later {
        chosen[later].to < chosen[earlier].from or chosen[earlier].to < chosen[later].from
      }
    }

    if chosen.all(other => stretch.to < other.from or other.to < stretch.from) {
      chosen.push(stretch)
    }
  }

  chosen.sorted_by(each => -each.from)
}

// Counts the stones in a ridge's width from a cell on. If one cell there has as many as all would
// at the rate of the emptiest, that's another heap, and only that rate counts. The rate has a stone
// added, since a gap in a thin sheet is just chance.
fn flank(positions: [Int], first: Int) -> Int {
  counts = List.filled_by(ridge_cells, index => {
    from = (first + index) * per_cell
    count_before(positions, from + per_cell) - count_before(positions, from)
  })

  background = ridge_cells * ((counts.min() else panic("a flank has cells")) + 1)
  if counts.any(count => count >= background) { background } else { counts.sum() }
}

fn count_before(positions: [Int], limit: Int) -> Int {
  claim 0 <= result <= positions.size
  claim if positions.is_sorted() {
    every index in 0..positions.size { (positions[index] < limit) == (index < result) }
  }

  positions.partition_point(position => position < limit)
}

// Returns the ridges from the foot of the valley up, and those of one heap from the oldest on.
pub fn find(stones: [Stone?], margins: Margins, min_stones: MinStones) -> List<Ridge> {
  claim every ridge in result { is_true_to(ridge, stones) and ridge.stones >= min_stones }
  claim every ridge in result { is_compact(ridge) and is_one_visit(ridge, stones, margins) }
  claim are_apart(result)

  var ridges = List<Ridge>()
  found = heaps(stones)
  for index, heap in found {
    invariant every ridge in ridges {
      every later in index..found.size { found[later].to < ridge.heap.from }
    }

    visits = visits_to(heap, stones, margins)
    for at, ridge in visits {
      invariant every each in ridges {
        every later in at..visits.size { is_before(each, visits[later]) }
      }

      if ridge.stones >= min_stones { ridges.push(ridge) }
    }
  }

  ridges
}

// Leaves out those that the ice only swept past, or melted steadily back through.
pub fn find_at_pauses(stones: [Stone?], margins: Margins, min_stones: MinStones) -> List<Ridge> {
  find(stones, margins, min_stones).filter(ridge => margins.has_paused_at(ridge))
}
