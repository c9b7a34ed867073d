import ./lettering { Writing }
import ./page { scene }
import ./playback { y_at }
import ./samples { Tenths, larch, long_ramp, whole_record }
import ./stone { valley_end }
import ./stone_picture { check_stones }
import ./trail_picture { check_marked_stones }
import ./viewing { Viewing, slack }

fn level_view() -> View {
  View { bed: List.filled(cell_count, 0.0), length: 1200.0, low: 0.0, high: 424.0 }
}

// Each mound is inside the scene, and no taller than a fifteenth of it, up to the tops of its
// stones. None of them tumbles over the scene's side, or has its name above it.
pub fn check_mounds(viewing: Viewing) {
  (circles, tallest) = (viewing.circles(), (scene.bottom - scene.top) / 15.0)
  names = viewing.movie.all("class", "name")
  viewing.each_frame((frame, time) => {
    for corner in viewing.rubble(time) {
      expect corner.y >= scene.top and y_at(viewing.ground, corner.x) - corner.y <= tallest
    }

    for (index, circle) in circles {
      stone = frame.stones[index] else continue
      if stone.place is not :on_ground(_) { continue }

      // A marked stone has a white rim.
      name = page.name_of(names, circle)
      radius = viewing.movie.number(circle, "r") + if name is none { 0.0 } else { 0.75 }
      at = viewing.movie.place(circle, time)
      expect at.y - radius >= scene.top and y_at(viewing.ground, at.x) - (at.y - radius) <= tallest
      expect scene.left <= at.x < max(scene.right - radius, viewing.x_of(stone.position)) + slack
      if name is some(id) {
        expect viewing.movie.place(id, time).y
            + viewing.movie.number(id, "y")
            - Writing.stone_name.size
          > scene.top - slack
      }
    }
  })
}

type Twenties = Int where 1 <= it <= 30

// Stones fall in one place on bare ground, and three marked ones land on top of them.
fn pile(spot: Tenths, stones: Int, is_level: Bool) -> Viewing {
  distance = 100 * spot
  valley = """
    ground 0 3000
    ground 1000 {if is_level { 3000 } else { 2000 }}
    climate 0 0 10
    climate 4 0 10
    rockfall {distance} {distance} {stones}
    {"stone 3 {distance} Top\n".repeat(3)}
    """
  Viewing(whole_record(valley, 15))
}

test "stones that land in one place pile up, the latest on top" {
  stones: List<Stone?> = List.filled_by(24, index => Stone {
    position: 60_500_000,
    place: :on_ground(:deposited(1900 - index)),
  })

  frame = Frame { year: 0, thickness: List.filled(cell_count, 0.0), layers: [], stones }

  heap = arrange(level_view(), frame, List.filled(24, none), 2.4)
  expect heap.points.filter_map(point => point?.y).is_sorted()
  expect heap.mounds[60].is_near(24.0 * 0.672, 1e-6)
  expect heap.mounds[60] > heap.mounds[61] > heap.mounds[62] > 0.0 and heap.mounds[63] == 0.0
}

test "a great heap spreads out, and stones that reached the foot make none" {
  heaped: List<Stone?> =
    List.filled(400, Stone { position: 60_500_000, place: :on_ground(:deposited(0)) })
  gone: List<Stone?> =
    List.filled(50, Stone { position: valley_end - 1, place: :on_ground(:reached_foot) })
  frame = Frame {
    year: 0,
    thickness: List.filled(cell_count, 0.0),
    layers: [],
    stones: heaped + gone,
  }

  mounds = arrange(level_view(), frame, rests_of(frame.stones, 2.4), 2.4).mounds
  expect mounds.all(height => height < 90.0) and mounds[119] == 0.0
}

test "no stone in the example's picture ever goes back up the valley" {
  var xs = List.filled(403, 0.0)
  record = whole_record(larch, 15)
  rests = rests_of(record.glacier.stones, 2.4)
  for frame in record.frames {
    for index, entry in arrange(level_view(), frame, rests, 2.4).points {
      point = entry else continue
      expect point.x >= xs[index]
      xs[index] = point.x
    }
  }
}

test "a stone is drawn on the ice, inside it or on the ground, as it is" {
  stones: List<Stone?> = [
    Stone { position: 9_000_000, place: :on_ice },
    Stone { position: 9_000_000, place: :in_ice(250_000) },
    Stone { position: 9_000_000, place: :on_ground(:fell) },
    none,
  ]
  frame = Frame { year: 0, thickness: List.filled(cell_count, 100.0), layers: [], stones }

  ground = level_view().y(0.0)
  expect arrange(level_view(), frame, rests_of(stones, 2.0), 2.0).points
      .map(point => point.map(at => ground - at.y))
    == [102.0, 25.0, 2.0, none]
}

test "a great mound at the valley's head stays below the caption" {
  bare = long_ramp("climate 0 3 10\nclimate 100 3 10\nrockfall 100 150 450")
  check_mounds(Viewing(whole_record(bare, 15)))
}

test "wherever a mound is and however great, it's low and inside the scene" (
  spot: Tenths,
  twenties: Twenties,
  is_level: Bool,
) {
  viewing = pile(spot, 20 * twenties, is_level)
  check_mounds(viewing)
  check_stones(viewing)
  check_marked_stones(viewing)
}

test "a fuller heap looks bigger" {
  var last_height = 0.0, last_area = 0.0
  for stones in [5, 15, 30, 60, 120, 240, 440] {
    viewing = pile(5, stones, false)
    heights = page.cell_middles(viewing.rubble(none)).map(at => y_at(viewing.ground, at.x) - at.y)
    (height, area) = (heights.max() else 0.0, heights.sum())
    expect height > last_height and area > 1.3 * last_area
    last_height = height
    last_area = area
  }
}
