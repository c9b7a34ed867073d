import ./samples {
  Lasting, Rough, Spell, Tenths, ever_near, ramp, record_until, watch, whole_record,
}
import ./stone { distance_of }

// Returns how many of the years that a ridge's dates span began with the front this near to it.
fn years_near(chronicle: Chronicle, ridge: Ridge, cells: F64) -> Int {
  (width, start) = (chronicle.glacier.terrain.cell_width, chronicle.frames[0].year)
  (from, to) = (distance_of(ridge.from, width), distance_of(ridge.to, width))
  chronicle.fronts[ridge.first_year - start..ridge.last_year - start + 2].count(
    front => from - cells * width <= front <= to + cells * width
  )
}

// Returns the least that the front moved, in cells, in any ten years that it spent at the ridge and
// that overlap the ridge's own.
fn least_move_at(chronicle: Chronicle, ridge: Ridge) -> F64 {
  width = chronicle.glacier.terrain.cell_width
  var least = F64.infinity()
  for index in 0..chronicle.fronts.size - 10 {
    year = chronicle.frames[0].year + index
    if year > ridge.last_year or year + 10 <= ridge.first_year { continue }

    cells = chronicle.fronts[index..index + 11].map(front => front / width).sorted()

    // There's no front while the ice runs on out of the valley's last cell.
    if cells[10] > 119.0 + 1e-9 { continue }

    if F64(ridge.from) / 1e6 - 1.0 <= cells[0] <= F64(ridge.to) / 1e6 + 1.0 {
      least = min(least, cells[10] - cells[0])
    }
  }

  least
}

test "two quick thaws in one place leave a heap, but no ridge" {
  thaws = ramp("""
    climate 0 2 0
    climate 30 2 0
    climate 31 0 15
    climate 60 0 15
    climate 61 2 0
    climate 64 2 0
    climate 65 0 15
    climate 100 0 15
    rockfall 1500 1550 300
    """)
  chronicle = whole_record(thaws, 15)
  [heap] = ridges.find(chronicle.glacier.stones, ever_near(), 15) else panic("there's one heap")
  expect heap.stones > 100 and years_near(chronicle, heap, 2.0) == 1
  expect chronicle.ridges == []
}

test "a front that melts steadily back through a clump of stones leaves no ridge" {
  steady = ramp("""
    climate 0 2 4.7
    climate 10 2 4.5
    climate 40 2 5.2
    climate 140 2 3.9
    climate 240 2 4.3
    climate 300 2 4.6
    climate 330 2 4.7
    rockfall 890 890 300
    """)
  chronicle = whole_record(steady, 15)
  for year in 290..330 {
    expect chronicle.fronts[year + 1] < chronicle.fronts[year] - 2.5
  }

  expect chronicle.ridges.filter(ridge => ridge.first_year >= 300) == []
}

fn check_pauses(valley: Str) {
  chronicle = whole_record(valley, 5)
  expect chronicle.ridges == ridges.find(chronicle.glacier.stones, chronicle.margins, 5)
    .filter(heap => least_move_at(chronicle, heap) < 1.0)
}

test "in any valley that falls all the way, a ridge is just where the front stood" (
  lasting: Lasting,
) {
  set_time_limit(120s)
  check_pauses(lasting.text())
}

test "ice that stops running out of the valley hasn't paused at the foot" {
  (cold, mild) = (Spell { length: 0, warmth: 0 }, Spell { length: 0, warmth: 1 })
  lasting = Lasting {
    length: 2,
    drops: [2, 4, 0, 9],
    snowfall: 0,
    spells: [mild, cold, cold, Spell { length: 9, warmth: 1 }],
    rockfall: (0, 1),
  }

  expect whole_record(lasting.text(), 5).ridges == []
  check_pauses(lasting.text())
}

// Stones heap up on bare ground, an advance carries them off in a clump, and the climate wanders.
// So the front may drop them at any pace.
data Wandering { spot: Tenths, cold: Tenths, warmths: [Tenths; 3] }

fn Wandering.text(self) -> Text {
  (spot, cold) = (300 + 100 * @spot, 4.8 + 0.04 * F64(@cold))
  var text = "rockfall {spot} {spot} 200\nclimate 0 4 9\nclimate 100 4 9\n"
  text.add("climate 101 4 {cold}\nclimate 190 4 {cold}\n")
  for index, warmth in @warmths {
    text.add("climate {220 + 40 * index} 4 {5.3 + 0.06 * F64(warmth)}\n")
  }

  ramp(text)
}

test "however the front wanders, a heap is a ridge just if it paused there" (wandering: Wandering) {
  set_time_limit(120s)
  check_pauses(wandering.text())
}

test "the upper piece of a broken glacier leaves a ridge too" {
  broken = """
    ground 0 1600
    ground 1500 1000
    ground 2500 1650
    ground 3000 1500
    climate 0 6 3.5
    climate 300 6 3.5
    rockfall 50 150 200
    """
  chronicle = whole_record(broken, 15)
  expect chronicle.ridges.any(
    ridge => ridge.to < 60_000_000 and years_near(chronicle, ridge, 20.0) == 0
  )
}

type Start = Int where 0 <= it <= 12

test "in any valley, starting later only leaves out the earlier frames" (
  rough: Rough,
  from: Start,
) {
  (later, in_full) = (whole_record(rough.text(), 3, from), whole_record(rough.text(), 3))
  expect later.frames == in_full.frames[from..]
  expect later.ridges == in_full.ridges and later.fronts == in_full.fronts
}

test "frames and layers are spaced by the years shown" {
  valley = ramp("climate 0 0 5\nclimate 3000 0 5")
  late = whole_record(valley, 15, 2849)
  expect late.frames[..3].map(frame => frame.year) == [2849, 2850, 2852]
    and late.layering.layer_years == 1
  expect whole_record(valley, 15, 2000).layering.layer_years == 2
}

test "a note has a frame as it goes up, and one as it comes down" {
  notes = "note 0 900 A\nnote 1011 1011 B\nnote 1013 1039 C\nnote 1999 2500 D"
  years = record_until(ramp("climate 0 0 5\nclimate 3000 0 5\n{notes}"), 2000, 15, 1001).frames
    .map(frame => frame.year)
  expect years[..9] == [1001, 1010, 1011, 1012, 1013, 1020, 1030, 1040, 1050]
  expect years.last_items(3) == [1990, 1999, 2000]
}

test "landmarks, notes and a later start change no year's ice or stones" (
  lasting: Lasting,
  from: Start,
) {
  set_time_limit(120s)
  talk = "landmark 900 Hut\nnote -99 -99 A\nnote -61 -34 B\n"
  chronicle = whole_record(lasting.text() + talk, 5, 6 * from - 99)
  var frames_seen = 0
  _ = watch(lasting.text(), now => {
    if chronicle.frames.first_where(each => each.year == now.year) is some(frame) {
      expect frame.thickness == now.ice.all_meters() and frame.stones == now.stones
      frames_seen += 1
    }
  })

  expect frames_seen == chronicle.frames.size
}
