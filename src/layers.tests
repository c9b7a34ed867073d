import ./glacier { Glacier }
import ./samples { Rough, ramp, scenario_of }
import ./stone { per_cell }
import ./valley { blend }

// Runs a history with a layer laid every `spacing` years, and calls `check` after each year.
fn watch_layers(valley: Str, spacing: Int, check: fn(Glacier, [Layer])) {
  var glacier = Glacier(scenario_of(valley)), layers = Layers()
  while glacier.year < glacier.valley.last_year() {
    if glacier.year % spacing == 0 { layers.lay(glacier.year, glacier.ice) }
    glacier.pass_year((motion, ice, _) => layers.follow(motion, ice))
    check(glacier, layers.oldest_first)
  }
}

test "in still ice, each layer is one year's snow" {
  flat = "ground 0 9\nground 9000 9\nclimate 0 2 -9\nclimate 4 2 -9"
  watch_layers(flat, 1, (glacier, layers) => if glacier.year == 4 {
    expect layers.map(layer => (layer.year, layer.heights[60])) == [(1, 2.0), (2, 4.0), (3, 6.0)]
  })
}

test "in any valley, the layers stay in order inside the ice" (rough: Rough) {
  watch_layers(
    rough.text(),
    2,
    (glacier, layers) => for cell in 0..cell_count {
      var below = 0.0
      for layer in layers {
        expect below <= layer.heights[cell] <= glacier.ice.meters(cell)
        below = layer.heights[cell]
      }
    },
  )
}

// `follow` holds the layers in order whatever they do, so this tries the flow without it.
test "in any valley, the flow itself loses none of a layer's ice, and crosses no two" (
  rough: Rough,
) {
  var glacier = Glacier(scenario_of(rough.text()))
  while glacier.year < glacier.valley.last_year() {
    glacier.pass_year((motion, _, _) => {
      var below = List.filled(cell_count, 0.0)
      for share in [0.1, 0.5, 0.9, 1.0] {
        var layer = Layer { year: 0, heights: motion.before.map(meters => meters * share) }
        layer.flow(motion)

        // The lower ice is slower, so less than its share of what left the valley was its own.
        lost = motion.before.sum() * share - layer.heights.sum()
        expect -1e-6 < lost < motion.crossed[cell_count - 1] * share + 1e-6
        for cell in 0..cell_count { expect layer.heights[cell] > below[cell] - 1e-5 }
        below = layer.heights
      }

      // A layer at the surface moves just as the ice did.
      for cell in 0..cell_count {
        entered = if cell == 0 { 0.0 } else { motion.crossed[cell - 1] }
        expect below[cell].is_near(motion.before[cell] + entered - motion.crossed[cell], 1e-5)
      }
    })
  }
}

// Stones and layers are moved by different methods, so each is a check on the other.
test "a buried stone stays in the layer of the year that it fell" {
  var years_buried = 0
  valley = ramp("climate 0 4 5.4\nclimate 450 4 5.4\nrockfall 0 0 0\nstone 300 400 a")
  watch_layers(valley, 50, (glacier, layers) => {
    if glacier.stones[0] is some(stone) and stone.place is :in_ice(_) {
      layer = layers.first_where(each => each.year == 300) else panic("the stone's layer is there")

      // A cell's ice is what crosses its lower edge, so the stone is between two cells' heights.
      cell = stone.cell()
      level = blend(
        layer.heights[cell - 1] / glacier.ice.meters(cell - 1),
        layer.heights[cell] / glacier.ice.meters(cell),
        F64(stone.position % per_cell) / F64(per_cell),
      )
      expect (level - stone.level()).abs() < 0.05
      years_buried += 1
    }
  })

  expect years_buried > 40
}

test "layers are forgotten once they have melted" {
  watch_layers(ramp("climate 0 4 5\nclimate 30 4 5\nclimate 60 0 20"), 1, (glacier, layers) => {
    if glacier.year == 30 { expect layers.size == 29 }
    if glacier.year == 60 { expect layers.is_empty() }
  })
}
