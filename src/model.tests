// A slow, plain model of the ice, its layers and its stones, in floats and by tiny explicit steps.
// It reads the valley for itself, and shares no code with the program.
import ./glacier { Glacier }
import ./layers { Layers }
import ./samples { scenario_of }
import ./valley_file { Scenario }

// Reads off a line through these points.
fn read_off(points: [(F64, F64)], at: F64) -> F64 {
  for index in 1..points.size {
    ((x0, y0), (x1, y1)) = (points[index - 1], points[index])
    if at <= x1 { return y0 + (y1 - y0) * (at - x0) / (x1 - x0) }
  }

  panic("it's on the line")
}

// The speed at a share of the thickness, as a multiple of the mean: sliding, and then bending.
fn speed(level: F64) -> F64 {
  depth = 1.0 - level
  0.4 + 0.75 * (1.0 - depth * depth * depth * depth)
}

// The share of the flow that passes between two levels, by Simpson's rule.
fn flow_between(low: F64, high: F64) -> F64 {
  step = (high - low) / 4.0
  ends = speed(low) + speed(high)
  (ends + 4.0 * (speed(low + step) + speed(high - step)) + 2.0 * speed(low + 2.0 * step)) * step
    / 3.0
}

// `x` is in cells from the head, and `level` is a share of the thickness.
data Pebble { x: F64, level: F64, is_carried: Bool }

fn cell_of(x: F64) -> Int { x.floor().to_int_clamped(0, 119) }

// The ice is kept as slabs, one for each span of years, and a layer is the top of a slab. Amounts
// are in meters of thickness.
data Model {
  width: F64,
  foot: F64,
  bed: List<F64>,
  ice: List<F64>,
  slabs: List<List<F64>> = [],
  pebbles: List<Pebble> = [],
  snowed: F64 = 0.0,
  melted: F64 = 0.0,
  departed: F64 = 0.0,
}

fn Model.new(scenario: Scenario) -> Model {
  profile = scenario.valley.profile.map(point => (point.distance, point.height))
  (length, foot) = profile[profile.size - 1]
  bed = List.filled_by(120, cell => read_off(profile, length * (F64(cell) + 0.5) / 120.0))
  Model { width: length / 120.0, foot, bed, ice: List.filled(120, 0.0) }
}

// Returns the thickness a year that crosses each of the 121 edges, and a step that's stable.
fn Model.flows(self) -> (List<F64>, F64) {
  var flows = List.filled(121, 0.0), step = 1.0 / 64.0
  for cell in 0..120 {
    (next_bed, next_ice) = if cell < 119 {
      (@bed[cell + 1], @ice[cell + 1])
    } else {
      (@bed[cell], 0.0)
    }

    (here, there) = (@bed[cell] + @ice[cell], next_bed + next_ice)
    depth = max(here, there) - max(@bed[cell], next_bed)
    if depth <= 0.0 or here == there { continue }

    sine = (here - there) / (here - there).hypot(@width)
    flow = 3.6e-5 * depth.powi(5) * sine.powi(3) / @width
    flows[cell + 1] = flow
    step = min(step, 0.4 / (flow.abs() * (3.0 / (here - there).abs() + 5.0 / depth)))
  }

  (flows, step)
}

fn Model.move_slabs(edit self, crossing: [F64]) {
  var under = List.filled(120, 0.0)
  for edit slab in @slabs {
    was = copy slab
    for edge in 1..=120 {
      from = if crossing[edge] > 0.0 { edge - 1 } else { edge }
      if crossing[edge] == 0.0 { continue }

      moved = crossing[edge]
        * flow_between(under[from] / @ice[from], (under[from] + was[from]) / @ice[from])
      slab[edge - 1] -= moved
      if edge < 120 { slab[edge] += moved }
    }

    for cell in 0..120 { under[cell] += was[cell] }
  }
}

fn Model.drop_pebble(edit self, distance: F64) {
  x = distance / @width
  @pebbles.push(Pebble { x, level: 1.0, is_carried: @ice[cell_of(x)] >= 1.0 })
}

fn Model.move_pebbles(edit self, crossing: [F64], before: [F64]) {
  for edit pebble in @pebbles {
    cell = cell_of(pebble.x)
    if not pebble.is_carried {
      if pebble.x < 120.0 and @ice[cell] >= 10.0 {
        pebble = Pebble { ..pebble, level: 0.05, is_carried: true }
      }

      continue
    }

    travels = [cell, cell + 1].map(edge => {
      if crossing[edge] == 0.0 { return 0.0 }
      crossing[edge] / before[if crossing[edge] > 0.0 { edge - 1 } else { edge }]
    })

    meters = pebble.level * before[cell]
      + flow_between(0.0, pebble.level) * (crossing[cell] - crossing[cell + 1])
    across = pebble.x - F64(cell)
    pebble.x = min(
      pebble.x + speed(pebble.level) * (travels[0] * (1.0 - across) + travels[1] * across),
      120.0,
    )
    pebble.level = min(meters / @ice[cell], 1.0)
    pebble.is_carried = pebble.x < 120.0 and @ice[cell_of(pebble.x)] >= 1.0
  }
}

fn Model.pass_year(edit self, snowfall: F64, warmth: F64) {
  var years_left = 1.0
  while years_left > 0.0 {
    (flows, stable) = @flows()
    years = min(stable, years_left)
    years_left -= years
    crossing = flows.map(flow => flow * years)
    before = copy @ice
    @move_slabs(crossing)
    @departed += crossing[120]
    for cell in 0..120 {
      // Snow lands on the newest slab, and melting takes the slabs from the top down.
      @slabs[@slabs.size - 1][cell] += snowfall * years
      @snowed += snowfall * years
      air = warmth - 0.0065 * (@bed[cell] + @ice[cell] - @foot)
      var thaw = 1.6 * max(air, 0.0) * years
      @ice[cell] = 0.0
      for index in reverse 0..@slabs.size {
        melt = min(thaw, @slabs[index][cell])
        @slabs[index][cell] -= melt
        @melted += melt
        thaw -= melt
        @ice[cell] += @slabs[index][cell]
      }
    }

    @move_pebbles(crossing, before)
  }
}

const history_years = 60
const layer_years = 15

fn misfit(actual: [F64], wanted: [F64]) -> F64 {
  List.filled_by(wanted.size, index => (actual[index] - wanted[index]).abs()).sum()
}

// Errors are set against the most ice that there has been, since a thaw may leave next to none.
fn compare_ice(glacier: Glacier, layers: Layers, model: Model, most_ice: F64) {
  ice = glacier.ice
  expect misfit(ice.all_meters(), model.ice) < 0.015 * most_ice

  account = [ice.snowed, ice.melted, ice.departed].map(amount => F64(amount) / 1e6)
  expect misfit(account, [model.snowed, model.melted, model.departed]) < 0.01 * most_ice

  for count in 1..model.slabs.size {
    older = List.filled_by(120, cell => model.slabs[..count].sum(slab => slab[cell]))
    layer = layers.oldest_first.first_where(each => each.year == count * layer_years)

    // A layer with under 5 cm below it may have been forgotten.
    heights = layer?.heights else older.map(meters => min(meters, 0.05))
    expect misfit(heights, older) < 0.015 * most_ice
  }
}

// Where the ice is within a hair of 1 m or 10 m, it may take a stone and leave its pebble. So a few
// may part ways, and all the rest have to stay close.
fn compare_stones(glacier: Glacier, model: Model) {
  var strays = 0
  for index, pebble in model.pebbles {
    stone = glacier.stones[index] else panic("it has fallen")
    traveled = (pebble.x - glacier.falls[index].distance / model.width).abs()

    // Both heights are taken in the same ice, whose own error has been measured already.
    thickness = glacier.ice.meters(stone.cell())
    meters = if pebble.is_carried { pebble.level * thickness } else { 0.0 }
    is_close = pebble.x.is_near(F64(stone.position) / 1e6, 0.1 + 0.03 * traveled)
      and meters.is_near(stone.level() * thickness, 2.0 + 0.03 * thickness)
    if not is_close { strays += 1 }
  }

  expect strays <= 3
}

// Runs the program and the model side by side, and returns the model.
fn compare(scenario: Scenario) -> Model {
  history = scenario.valley.history
  snowfalls = history.map(point => (F64(point.year), point.climate.snowfall))
  warmths = history.map(point => (F64(point.year), point.climate.warmth))
  var model = Model(scenario), glacier = Glacier(scenario), layers = Layers(), most_ice = 1.0
  for year in 0..history_years {
    if year % layer_years == 0 {
      layers.lay(year, glacier.ice)
      model.slabs.push(List.filled(120, 0.0))
    }

    for fall in scenario.falls.filter(each => each.year == year) {
      model.drop_pebble(fall.distance)
    }

    glacier.pass_year((motion, ice, _) => layers.follow(motion, ice))
    model.pass_year(read_off(snowfalls, F64(year)), read_off(warmths, F64(year)))
    most_ice = max(most_ice, model.ice.sum())
    compare_ice(glacier, layers, model, most_ice)
  }

  compare_stones(glacier, model)
  model
}

type Rise = Int where -4 <= it <= 2
type Snowfall = Int where 0 <= it <= 6
type Warmth = Int where -2 <= it <= 8

// A generated valley with humps and hollows, in a climate that keeps changing.
data Rolling { rises: [Rise; 5], climates: [(Snowfall, Warmth); 4] }

fn Rolling.text(self) -> Text {
  var text = "ground 0 3000\n", height = 3000
  for index, rise in @rises {
    height += rise * 70 - 20
    text.add("ground {(index + 1) * 900} {height}\n")
  }

  text.add("ground 5400 {min(height - 100, 3000)}\n")
  for index, (snowfall, warmth) in @climates {
    text.add("climate {index * history_years / 3} {6 - snowfall} {warmth}\n")
  }

  // The marked stone falls too late to move, and only keeps the usual three away.
  text + "rockfall 0 5000 60\nstone {history_years} 0 late"
}

test "in any valley and changing climate, ice, layers and stones match the model" (
  rolling: Rolling,
) {
  set_time_limit(120s)
  _ = compare(scenario_of(rolling.text()))
}

test "they match where ice runs both ways from a hump, fills a hollow and then thaws" {
  hump = scenario_of(
    Rolling { rises: [2, 2, -4, 2, -4], climates: [(0, -2), (0, 0), (2, 3), (5, 8)] }.text()
  )
  model = compare(hump)
  moves =
    List.filled_by(60, index => model.pebbles[index].x - hump.falls[index].distance / model.width)
  expect moves.any(cells => cells < -1.0) and moves.any(cells => cells > 1.0)
  expect model.melted > 0.0 and model.departed > 0.0
}

test "they match where stones land on about a meter of ice, or gather at a changing tip" {
  rolling = each(
    Rolling { rises: [-3, 0, -4, 0, 1], climates: [(4, 4); 4] },
    Rolling { rises: [-3; 5], climates: [(2, 6), (2, 7), (4, 8), (4, 7)] },
    Rolling { rises: [-2, -3, -4, -4, -4], climates: [(3, 0), (2, 2), (4, 8), (3, 4)] },
  )
  _ = compare(scenario_of(rolling.text()))
}
