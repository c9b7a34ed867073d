// Finds and dates the ridges of stones, as a geologist would: from what lies on the ground.
import ./stone { Stone, per_cell }
import ./valley { cell_count }

// A ridge is a stretch of this many cells, or fewer.
const ridge_cells = 3

// A pause lasts this long, and so a heap that gathered more quickly doesn't mark one.
pub const min_pause_years = 10

pub type MinStones = Int where it >= 1
pub const usual_min_stones = 15

// `from`, `middle` and `to` are the positions of its first, middle and last stones.
pub data Ridge { from: Int, middle: Int, to: Int, stones: Int, first_year: Int, last_year: Int }

// The claims are in terms of these, and not of the lists that the search uses.
pub spec fn lies_in(entry: Stone?, ridge: Ridge) -> Bool {
  entry is some(stone)
    and stone.place is :on_ground(:deposited(_))
    and ridge.from <= stone.position <= ridge.to
}

pub spec fn date_of(entry: Stone?) -> Int {
  if entry is some(stone) and stone.place is :on_ground(:deposited(year)) { year } else { 0 }
}

// The ridge's label tells the truth: that many deposited stones lie there, and its years are the
// earliest and the latest of theirs.
pub spec fn is_true_to(ridge: Ridge, stones: [Stone?]) -> Bool {
  ridge.stones == stones.count(entry => lies_in(entry, ridge))
    and (every entry in stones {
      if lies_in(entry, ridge) { ridge.first_year <= date_of(entry) <= ridge.last_year }
    })
    and (any entry in stones { lies_in(entry, ridge) and date_of(entry) == ridge.first_year })
    and (any entry in stones { lies_in(entry, ridge) and date_of(entry) == ridge.last_year })
}

// Its stones lie within three cells, and its middle, where its label points, is among them.
pub spec fn is_compact(ridge: Ridge) -> Bool {
  ridge.from <= ridge.middle <= ridge.to < ridge.from + 3 * per_cell
}

// Counts and dates the deposited stones in a stretch, if it has any.
fn survey(stones: [Stone?], from: Int, middle: Int, to: Int) -> Ridge? {
  claim if result is some(ridge) {
    is_true_to(ridge, stones) and ridge.from == from and ridge.middle == middle and ridge.to == to
  }

  var ridge = Ridge { from, middle, to, stones: 0, first_year: 0, last_year: 0 }
  for index, entry in stones {
    invariant ridge.stones == stones[..index].count(each => lies_in(each, ridge))
    invariant ridge.stones == 0 or is_true_to(ridge, stones[..index])

    stone = entry else continue
    :on_ground(:deposited(year)) = stone.place else continue
    if stone.position < from or stone.position > to { continue }

    if ridge.stones == 0 or year < ridge.first_year { ridge.first_year = year }
    if ridge.stones == 0 or year > ridge.last_year { ridge.last_year = year }
    ridge.stones += 1
  }

  if ridge.stones == 0 { none } else { ridge }
}

type Stretch { from: Int, middle: Int, to: Int, stones: Int }
  claim @from <= @middle <= @to < @from + ridge_cells * per_cell

// Returns the stretches that stand out from the ground on both sides, leaving out any that
// overlap a fuller one. A front that retreats steadily leaves an even sheet of
// stones, which has no such stretch however many it holds.
fn heaps(stones: [Stone?]) -> List<Stretch> {
  positions = stones
    .filter_map(entry => if entry?.place is some(:on_ground(:deposited(_))) {
      entry?.position
    } else {
      none
    })
    .sorted()

  // Most stones are dropped just where the ice ends, at a cell's edge. So a stretch is of whole
  // cells, since any other could split one heap and take in part of the next.
  var stretches = List<Stretch>()
  for first in 0..cell_count {
    for cells in 1..=ridge_cells {
      start = count_before(positions, first * per_cell)
      end = count_before(positions, (first + cells) * per_cell)
      flanks = flank(positions, first - ridge_cells) + flank(positions, first + cells)

      // It has three times the mean of its two flanks.
      if start < end and 2 * (end - start) >= 3 * flanks {
        stretches.push(Stretch {
          from: positions[start],
          middle: positions[(start + end) / 2],
          to: positions[end - 1],
          stones: end - start,
        })
      }
    }
  }

  var chosen = List<Stretch>()
  for stretch in stretches.sorted_by(each => (-each.stones, each.to - each.from)) {
    if chosen.all(other => stretch.to < other.from or other.to < stretch.from) {
      chosen.push(stretch)
    }
  }

  chosen
}

// Counts the stones in a ridge's width from a cell on. If one cell there has as many as all would
// at the rate of the emptiest, that's another heap, and only that rate counts. The rate has a stone
// added, since a gap in a thin sheet is just chance.
fn flank(positions: [Int], first: Int) -> Int {
  counts = List.filled_by(ridge_cells, index => {
    from = (first + index) * per_cell
    count_before(positions, from + per_cell) - count_before(positions, from)
  })

  background = ridge_cells * ((counts.min() else panic("a flank has cells")) + 1)
  if counts.any(count => count >= background) { background } else { counts.sum() }
}

fn count_before(positions: [Int], limit: Int) -> Int {
  claim 0 <= result <= positions.size
  claim if positions.is_sorted() {
    every index in 0..positions.size { (positions[index] < limit) == (index < result) }
  }

  positions.partition_point(position => position < limit)
}

// Returns the ridges from the foot of the valley up, which is the order that they were left in.
pub fn find(stones: [Stone?], min_stones: MinStones) -> List<Ridge> {
  claim every ridge in result { is_true_to(ridge, stones) and ridge.stones >= min_stones }
  claim every ridge in result { ridge.last_year - ridge.first_year >= 10 }
  claim every ridge in result { is_compact(ridge) }

  var ridges = List<Ridge>()
  for heap in heaps(stones).sorted_by(each => -each.from) {
    ridge = survey(stones, heap.from, heap.middle, heap.to) else panic("a heap has stones")
    if ridge.stones >= min_stones and ridge.last_year - ridge.first_year >= min_pause_years {
      ridges.push(ridge)
    }
  }

  ridges
}
