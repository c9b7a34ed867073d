import ./page { scene }
import ./picture
import ./playback { y_at }
import ./samples { ramp, record_until, whole_record }
import ./viewing { Viewing, slack }

pub fn check_ice(viewing: Viewing) {
  viewing.each_frame((frame, time) => {
    surface = viewing.surface(time)
    for cell, bed in viewing.record.glacier.terrain.bed {
      x = viewing.x_of(cell * 1_000_000 + 500_000)
      expect y_at(viewing.ground, x).is_near(viewing.up.at(bed), slack)
      expect y_at(surface, x).is_near(viewing.up.at(bed + frame.thickness[cell]), slack)
    }
  })
}

// Returns the lines or the bands that are showing, as their heights on the page in each cell that
// they reach.
fn showing(viewing: Viewing, ids: [Int], time: F64) -> List<List<F64>> {
  ids.filter(id => viewing.movie.is_shown(id, time)).map(id => {
    corners = viewing.movie.corners(id, time)

    // A band's bottom.
    end = corners.find_where(corner => corner.y == scene.bottom) else corners.size
    page.cell_middles(corners[..end]).map(corner => corner.y)
  })
}

// The layers stay in order between the ground and the surface, even as they glide. There are many,
// so this looks at only every fifth frame, and halfway to the next.
pub fn check_layer_order(viewing: Viewing) {
  lines = viewing.movie.all("class", "layer")
  bands =
    (viewing.movie.all("class", "ice") + viewing.movie.all("class", "ice blue")).sorted().reversed()
  for index in 0..viewing.times.size - 1 by 5 {
    for time in [viewing.times[index], (viewing.times[index] + viewing.times[index + 1]) / 2.0] {
      surface = viewing.surface(time)
      for oldest_first in [lines, bands] {
        var floor = page.cell_middles(viewing.ground).map(corner => corner.y)
        for ys in showing(viewing, oldest_first, time) {
          for cell, y in ys {
            expect surface[cell + 1].y - slack < y < floor[cell] + slack
            floor[cell] = y
          }
        }
      }
    }
  }
}

// Each of the newest layers that's well inside the ice somewhere is drawn, just where it is. Frames
// may be ten layers apart, so the oldest ten of the 60 may be gone already.
pub fn check_layer_heights(viewing: Viewing) {
  (lines, bed) = (viewing.movie.all("class", "layer"), viewing.record.glacier.terrain.bed)
  for index in 0..viewing.times.size by 5 {
    (frame, drawn) = (viewing.record.frames[index], showing(viewing, lines, viewing.times[index]))
    for layer in frame.layers.filter(
      each => each.year > frame.year - 50 * viewing.record.layering.layer_years
    ) {
      ys = List.filled_by(120, cell => viewing.up.at(bed[cell] + layer.heights[cell]))
      inside = List
        .filled_by(120, cell => cell)
        .filter(cell => 0.1 < layer.heights[cell] < frame.thickness[cell] - 0.1)
      expect inside.is_empty() or drawn.any(line => {
        inside.all(cell => line.get(cell) is some(y) and y.is_near(ys[cell], slack))
      })
    }
  }
}

test "the ice that's older than a year is all of it at first, and none of it at last" {
  layers: List<Layer> = [Layer { year: 1910, heights: [1.0] }, Layer { year: 1911, heights: [2.0] }]
  frame = Frame { year: 1912, thickness: [3.0], layers, stones: [] }
  expect [1909, 1910, 1911, 1912, 1920].map(year => older_ice(frame, year)?.first() else 0.0)
    == [0.0, 1.0, 2.0, 3.0, 3.0]
}

test "each year's layer is drawn, and a long history's key says how many years a layer is" {
  still = picture.draw(whole_record(ramp("climate 0 4 5\nclimate 25 4 5"), 15), true)
  expect still.count("class='layer'") == 24 and still.count("class='ice") == 3
  expect still.contains("is 1 year of snow, and each band is 10.")

  long = picture.draw(whole_record(ramp("climate -600 0 5\nclimate 600 0 5"), 15), true)
  expect long.contains("is 5 years of snow, and each band is 50.")
}

test "ice that's far older than a late start has bands too, and the key says how wide" {
  // This ice hardly moves and never melts, so it keeps every band.
  cold = """
    ground 0 9
    ground 900000 9
    climate 0 0.05 -9
    climate 1300 0.05 -9
    rockfall 0 0 0
    """
  still = picture.draw(whole_record(cold, 15, 1290), true)
  expect still.count("class='layer'") == 60 and still.count("class='ice") == 6 + 101
  expect still.contains("is 1 year of snow, and each band is 10.")
  expect still.contains("In ice from before 290, each band is 50 years.")

  younger = picture.draw(record_until(cold, 1000, 15, 990), true)
  expect younger.count("class='ice") == 100 and not younger.contains("In ice from before")
}
