import ./samples { Lasting, Rough, at_end, larch, ramp, scenario_of, watch }
import ./stone { distance_of }

// A slow model of the ramp in floats, by tiny explicit steps. It shares nothing with the solver.
fn plain_ramp(years: Int, snowfall: F64, warmth: F64) -> List<F64> {
  steps_per_year = 400
  step = 1.0 / F64(steps_per_year)
  var thickness = List.filled(121, 0.0)
  for _ in 0..years * steps_per_year {
    var inflow = 0.0
    for cell in 0..120 {
      slope = (5.0 + thickness[cell] - thickness[cell + 1]) / 25.0
      outflow = 3.6e-5 * thickness[cell].powi(5) * (slope / slope.hypot(1.0)).powi(3)
      above_foot = 597.5 - 5.0 * F64(cell) + thickness[cell]
      balance = snowfall - 1.6 * max(warmth - 0.0065 * above_foot, 0.0)
      thickness[cell] = max(thickness[cell] + step * (balance + (inflow - outflow) / 25.0), 0.0)
      inflow = outflow
    }
  }

  thickness
}

test "a growing glacier matches a plain model" {
  glacier = at_end(ramp("climate 0 4 5\nclimate 70 4 5"))
  model = plain_ramp(70, 4.0, 5.0)
  expect model[20] > 50.0 and model[110] == 0.0
  error = List.filled_by(120, cell => (glacier.ice.meters(cell) - model[cell]).abs()).sum()
  expect error < 0.005 * model.sum()
}

test "a glacier settles under a steady climate, retreats in warmth, and can vanish" {
  valley =
    ramp("climate 0 4 5.4\nclimate 700 4 5.4\nclimate 701 4 6\nclimate 750 4 6\nclimate 790 0 12")
  var fronts: List<F64> = [0.0]
  glacier = watch(valley, now => fronts.push(now.front()))
  expect fronts[50] < fronts[100] and (fronts[700] - fronts[680]).abs() < 1.0
  expect fronts[750] < fronts[700] - 300.0
  expect glacier.front() == 0.0 and glacier.ice.melted == glacier.ice.snowed
}

test "in deep cold all the snow ends up leaving by the foot" {
  var departed: List<Int> = [0]
  glacier = watch(ramp("climate 0 3 -9\nclimate 150 3 -9"), now => departed.push(now.ice.departed))
  expect glacier.ice.melted == 0
  expect (F64(glacier.ice.snowed) / 120e6).is_near(450.0, 0.01)
  expect (F64(departed[150] - departed[149]) / 120e6).is_near(3.0, 0.01)
}

test "ice fills a deep hollow with a smooth surface, and spills over its lip" {
  glacier = at_end("""
    ground 0 2000
    ground 800 1000
    ground 1600 1500
    ground 3000 1200
    climate 0 5 -5
    climate 200 5 -5
    """)
  surface = List.filled_by(120, cell => glacier.terrain.bed[cell] + glacier.ice.meters(cell))
  expect glacier.ice.meters(32) > 500.0 and glacier.ice.departed > 0
  for cell in 1..120 { expect surface[cell] < surface[cell - 1] }
}

test "in any valley, the ice is what fell, less what melted or left" (rough: Rough) {
  _ = watch(rough.text(), glacier => {
    ice = glacier.ice
    expect ice.thickness.all(amount => amount >= 0)
    expect ice.thickness.sum() == ice.snowed - ice.melted - ice.departed
  })
}

test "in any valley, every stone that has fallen is somewhere" (rough: Rough) {
  _ = watch(rough.text(), glacier => {
    for index, fall in glacier.falls {
      expect (glacier.stones[index] is not none) == (fall.year <= glacier.year)
      if glacier.stones[index] is some(stone) and stone.place is not :on_ground(_) {
        expect glacier.ice.meters(stone.cell()) >= 1.0
      }
    }
  })
}

test "while the front retreats, the stones in the ice still go downhill" {
  var before = Glacier(scenario_of(larch)), retreating_years = 0
  _ = watch(larch, now => {
    var moved = 0
    for index, earlier in before.stones {
      if earlier is some(was) and now.stones[index] is some(stone) {
        expect stone.position >= was.position
        if stone.position > was.position { moved += 1 }
      }
    }

    if now.front() < before.front() - 1.0 {
      retreating_years += 1
      expect moved > 30
    }

    before = now
  })

  expect retreating_years > 40
}

test "in any valley that falls all the way, ice and stones only go down it" (lasting: Lasting) {
  set_time_limit(120s)
  var glacier = Glacier(scenario_of(lasting.text()))
  while glacier.year < glacier.valley.last_year() {
    before = copy glacier
    glacier.pass_year((motion, _, _) => { expect motion.crossed.all(meters => meters >= 0.0) })
    is_retreating = glacier.front() < before.front()
    for index, earlier in before.stones {
      was = earlier else continue
      stone = glacier.stones[index] else panic("no stone is lost")
      expect stone.position >= was.position

      // Thinner ice may creep too slowly to tell, and so may ice beside the head's wall.
      is_flowing = before.ice.meters(was.cell()) > 30.0 and was.cell() > 0
      if is_retreating and is_flowing and was.place is not :on_ground(_) {
        expect stone.position > was.position or stone.place == :on_ground(:reached_foot)
      }
    }
  }
}

test "stones on the two sides of a hump are carried apart" {
  hump = """
    ground 0 1200
    ground 1000 1600
    ground 3000 1000
    climate 0 4 5
    climate 60 4 5
    rockfall 0 0 0
    stone 20 700 behind
    stone 20 1400 ahead
    """
  distances =
    at_end(hump).stones.filter_map(stone => stone?.position).map(at => distance_of(at, 25.0))
  expect distances[0] < 600.0 and distances[1] > 1500.0
}

test "in a settled glacier, the higher a stone lands, the deeper it goes and the later it's out" {
  valley = ramp("climate 0 4 5.4\nclimate 700 4 5.4\nstone 400 200 high\nstone 400 700 low")
  var lowest = [1.0, 1.0], uncovered = [0, 0]
  glacier = watch(
    valley,
    now => for index in 0..2 {
      if now.stones[300 + index] is some(stone) and stone.place is :in_ice(_) {
        lowest[index] = min(lowest[index], stone.level())
        uncovered[index] = stone.position
      }
    },
  )

  expect lowest[0] < lowest[1] < 0.9 and uncovered[0] > uncovered[1]
  for stone in glacier.stones[300..] {
    expect stone?.place is some(:on_ground(:deposited(_)))
    expect (distance_of(stone?.position else 0, 25.0) - glacier.front()).abs() < 50.0
  }
}
