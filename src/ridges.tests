import ./glacier { Glacier }
import ./ice { Ice }
import ./rockfall
import ./samples {
  Lasting, Tenths, ever_near, larch, ramp, scenario_of, watch, watch_scenario, whole_record,
}
import ./stone { Arrival, distance_of }
import ./valley { ClimatePoint }
import ./valley_file { Scenario }

// Returns stones that lie close together from the start of a cell, one for each year from 1800.
fn heap_at(cell: Int, count: Int) -> List<Stone?> {
  List.filled_by(count, index => lying(cell * per_cell + index, :deposited(1800 + index)))
}

// Returns so many stones in each cell, spread across it, and over the years.
fn sheet_of(counts: [Int]) -> List<Stone?> {
  var stones = List<Stone?>()
  for cell, count in counts {
    for index in 0..count {
      position = cell * per_cell + (2 * index + 1) * per_cell / (2 * count)
      stones.push(lying(position, :deposited(1800 + 20 * index)))
    }
  }

  stones
}

fn lying(position: Int, arrival: Arrival) -> Stone? {
  Stone { position, place: :on_ground(arrival) }
}

const everywhere: Margins = ever_near()

fn find_undivided(stones: [Stone?], min_stones: MinStones) -> List<Ridge> {
  find(stones, everywhere, min_stones)
}

// Like `watch_scenario`, but returns where the ice has ended too.
fn watch_margins(scenario: Scenario, check: fn(Glacier)) -> (Glacier, Margins) {
  var margins = Margins(scenario.valley.first_year())
  margins.note(Ice.new())
  glacier = watch_scenario(scenario, now => {
    margins.note(now.ice)
    check(now)
  })

  (glacier, margins)
}

test "a ridge needs enough stones" {
  expect find_undivided([], 1) == [] and find_undivided(heap_at(50, 14), 15) == []
  expect find_undivided(heap_at(50, 15), 15) == [
    Ridge {
      heap: Stretch { from: 50_000_000, to: 50_000_014 },
      from: 50_000_000,
      middle: 50_000_007,
      to: 50_000_014,
      stones: 15,
      first_year: 1800,
      last_year: 1814,
    },
  ]
}

test "only stones that the ice deposited count" {
  others = [
    none,
    lying(50_000_001, :fell),
    lying(50_000_002, :reached_foot),
    Stone { position: 50_000_003, place: :on_ice },
    Stone { position: 50_000_004, place: :in_ice(9) },
  ]
  expect find_undivided(heap_at(50, 14) + others, 15) == []
}

test "an even sheet is no ridge" {
  sheet = List.filled_by(900, index => lying(index * per_cell / 20, :deposited(2000 - index)))
  expect find_undivided(sheet, 1) == []
}

test "ridges are listed from the foot up, in whatever order the stones come" {
  stones = heap_at(119, 20) + heap_at(0, 30) + heap_at(60, 20)
  expect find_undivided(stones, 15).map(ridge => ridge.from / per_cell) == [119, 60, 0]
  expect find_undivided(stones.reversed(), 15) == find_undivided(stones, 15)
}

test "the example's three ridges are where its front stood in their years" {
  var fronts = Map<Int, F64>()
  (glacier, margins) = watch_margins(scenario_of(larch), now => fronts[now.year] = now.front())
  ridges = find(glacier.stones, margins, usual_min_stones)
  expect ridges.size == 3
  for ridge in ridges {
    width = glacier.terrain.cell_width
    (from, to) = (distance_of(ridge.from, width), distance_of(ridge.to, width))
    for year in ridge.first_year..=ridge.last_year {
      front = fronts.get(year) else panic("it's in the history")
      expect from - width < front < to + width
    }
  }
}

test "a front that settles leaves a ridge, in any valley" (lasting: Lasting) {
  set_time_limit(120s)
  var scenario = scenario_of(lasting.text()), fronts = List<F64>()
  last = scenario.valley.history[scenario.valley.history.size - 1]
  scenario.valley.history.push(ClimatePoint { ..last, year: last.year + 300 })
  scenario.falls = rockfall.scatter(scenario.valley, 200.0, 300.0, 300)
  (glacier, margins) = watch_margins(scenario, now => fronts.push(now.front()))
  (front, width) = (glacier.front(), glacier.terrain.cell_width)

  // A front that's still creeping forward can wipe out its own ridge.
  has_settled = fronts.last_items(100).all(each => front <= each < front + width / 2.0)

  // A slow glacier may not have brought its stones that far yet.
  arrived = glacier.stones
    .filter_map(stone => stone?.position)
    .count(position => (distance_of(position, width) - front).abs() < width)
  if has_settled and arrived >= 30 and 500.0 < front < glacier.valley.length() - 2.0 * width {
    expect find(glacier.stones, margins, usual_min_stones)
      .any(ridge => (distance_of(ridge.middle, width) - front).abs() < 3.0 * width)
  }
}

test "two pauses of centuries, 100 m apart, leave two ridges" {
  steps =
    scenario_of(ramp("climate 0 4 5.4\nclimate 500 4 5.4\nclimate 501 4 5.45\nclimate 800 4 5.45"))
  var fronts = List<F64>()
  (glacier, margins) = watch_margins(steps, now => fronts.push(now.front()))
  expect fronts[300..500].all(front => 2275.0 < front <= 2300.0)
  expect fronts[650..].all(front => 2175.0 < front <= 2200.0)
  expect find(glacier.stones, margins, usual_min_stones).map(ridge => ridge.middle / per_cell)
    == [92, 88]
}

test "a glacier that advances over its ridge wipes it out" {
  pause = "climate 0 4 5.5\nclimate 400 4 5.5\nclimate 410 4 6\nclimate 480 4 6\n"
  (paused, margins) = watch_margins(scenario_of(ramp(pause)), _ => {})
  expect find(paused.stones, margins, usual_min_stones).size >= 1
  (advanced, _) =
    watch_margins(scenario_of(ramp(pause + "climate 490 4 0\nclimate 600 4 0")), _ => {})
  expect advanced.ice.departed > 0 and heaps(advanced.stones) == []
}

test "no stone is counted in two ridges" (piles: List<(u8, u8)>) {
  stones = piles.flat_map(((cell, count)) => heap_at(Int(cell) % 20, Int(count) % 40))
  ridges = find_undivided(stones, 1)
  for index in 1..ridges.size { expect ridges[index].to < ridges[index - 1].from }
}

type Gap = Int where 3 <= it <= 7
type PileSize = Int where 20 <= it <= 200

test "each pile is one whole ridge, however near and great its neighbors" (
  piles: [(Gap, PileSize); 4],
  has_scatter: Bool,
) {
  var stones = List<Stone?>(), cells = List<Int>(), cell = 40
  for (gap, size) in piles {
    cell += gap
    cells.push(cell)
    stones.append(heap_at(cell, size))
  }

  if has_scatter { stones.append(sheet_of([1; 120])) }

  ridges = find_undivided(stones, usual_min_stones).reversed()
  expect ridges.size == piles.size
  for index, ridge in ridges {
    start = cells[index] * per_cell
    expect ridge.from <= start and start + piles[index].1 - 1 <= ridge.to
  }
}

type Years = Int where 1 <= it <= 30

test "a pile is found however quickly it gathered" (size: PileSize, years: Years) {
  stones = List.filled_by(size, index => lying(50 * per_cell, :deposited(1800 + index % years)))
  expect find_undivided(stones, 15).map(ridge => (ridge.stones, ridge.first_year, ridge.last_year))
    == [(size, 1800, 1799 + min(years, size))]
}

type Uneven = Int where 4 <= it <= 9

test "a sheet that's only uneven has no ridge, away from its ends" (counts: [Uneven; 30]) {
  ridges = find_undivided(sheet_of(counts.map(count => Int(count))), 1)
  expect ridges.all(ridge => ridge.from < 3 * per_cell or ridge.to >= 27 * per_cell)
}

// The rest is a slow, plain model of visits. Places are in cells from the valley's head.
fn edges_of(ice: Ice) -> List<F64> {
  var edges = List<F64>()
  for cell in 0..120 {
    if ice.thickness[cell] == 0 { continue }
    if ice.thickness.get(cell + 1) == 0 {
      edges.push(F64(cell) + ice.share_covered(cell, max(cell - 1, 0)))
    }

    if ice.thickness.get(cell - 1) == 0 {
      edges.push(F64(cell + 1) - ice.share_covered(cell, min(cell + 1, 119)))
    }
  }

  edges
}

// What a ridge's label and its line in the report say.
data Label { first_year: Int, last_year: Int, stones: Int, middle: Int }

fn label_of(visit: [Deposit]) -> Label {
  years = visit.map(each => each.year).sorted()
  Label {
    first_year: years[0],
    last_year: years[years.size - 1],
    stones: visit.size,
    middle: visit.map(each => each.position).sorted()[visit.size / 2],
  }
}

fn is_within(cells: F64, edge: F64, deposits: [Deposit]) -> Bool {
  deposits.any(each => (F64(each.position) / 1e6 - edge).abs() <= cells)
}

// `edges` has those of each new year, from year 0. Two of a heap's stones are of one visit if the
// ice had been away from it at equally many new years when they came.
fn visits_in(stones: [Stone?], edges: [List<F64>]) -> List<List<Deposit>> {
  deposits = stones.filter_map(entry => {
    stone = try entry
    :on_ground(:deposited(year)) = stone.place else return none
    Deposit { year, position: stone.position }
  })

  var visits = List<List<Deposit>>()
  for heap in heaps(stones) {
    own = deposits
      .filter(each => heap.from <= each.position <= heap.to)
      .sorted_by(each => each.year)
    is_away = edges.map(year => not year.any(edge => is_within(3.0, edge, own)))
    for _, visit in own.group_by(each => is_away[..each.year + 1].count(away => away)) {
      visits.push(visit)
    }
  }

  visits
}

// Some eleven new years in a row, which overlap the visit's own, have an edge in one cell's width,
// and that begins within a cell of its stones.
fn has_pause(visit: [Deposit], edges: [List<F64>]) -> Bool {
  (label, cells) = (label_of(visit), visit.map(each => F64(each.position) / 1e6).sorted())
  for start in 0..edges.size - 10 {
    if start > label.last_year or start + 10 <= label.first_year { continue }

    years = edges[start..start + 11]
    for low in years.flat_map(year => year) {
      if cells[0] - 1.0 <= low <= cells[cells.size - 1] + 1.0
          and years.all(year => year.any(edge => low <= edge < low + 1.0)) {
        return true
      }
    }
  }

  false
}

fn check_visits(valley: Str, min_stones: MinStones) {
  var edges: List<List<F64>> = [[]]
  glacier = watch(valley, now => edges.push(edges_of(now.ice)))
  labels = whole_record(valley, min_stones).ridges.map(ridge => Label {
    first_year: ridge.first_year,
    last_year: ridge.last_year,
    stones: ridge.stones,
    middle: ridge.middle,
  })

  expect labels
    == visits_in(glacier.stones, edges)
      .filter(visit => visit.size >= min_stones and has_pause(visit, edges))
      .map(visit => label_of(visit))
}

type Warming = Int where -4 <= it <= 10

// The front pauses, melts back by anything from a wobble to hundreds of meters, and advances
// again to about where it was. It may stop short of its old stones, among them or past them.
data Returning { thaw: Tenths, thaw_years: Tenths, warmth: Warming, stay: Tenths }

fn Returning.text(self) -> Text {
  (thaw, back) = (6.2 - 0.07 * F64(@thaw), 5.43 + 0.015 * F64(@warmth))
  turn = 255 - 4 * @thaw_years
  ramp("""
    rockfall 1400 1900 200
    climate 0 4 5.4
    climate 200 4 5.4
    climate 205 4 {thaw}
    climate {turn} 4 {thaw}
    climate {turn + 5} 4 {back}
    climate {turn + 170 - 8 * @stay} 4 {back}
    """)
}

test "however the front retreats and returns, the ridges are the visits in which it paused" (
  returning: Returning,
) {
  set_time_limit(120s)
  check_visits(returning.text(), 3)
}
