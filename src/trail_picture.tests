import ./geometry { distance_to }
import ./glacier { Glacier }
import ./ice { Ice, per_meter }
import ./page { scene }
import ./playback { y_at }
import ./samples {
  Bumpy, Tenths, ages, long_history, pausing_twice, scenario_of, watch, whole_record,
}
import ./stone { Stone, per_cell, valley_end }
import ./stone_picture { check_no_stone_strays }
import ./story { Story }
import ./valley { cell_count }
import ./viewing { Viewing }

// A marked stone carries its own name, and its trail's dashes end where the stone is. They're short
// and faint just while it's on the ground.
pub fn check_marked_stones(viewing: Viewing) {
  falls = viewing.record.glacier.falls
  marked = viewing.circles().filter(((index, _)) => falls[index].name is not none)
  names = viewing.movie.all("class", "name")
  expect names.size == marked.size
  for at, (index, circle) in marked {
    expect viewing.movie.text(names[at]) == falls[index].name
    viewing.each_frame((frame, time) => {
      trails = page.trails(viewing.movie, time)
      fallen = marked.filter(((each, _)) => frame.stones[each] is not none)
      expect trails.size == fallen.size
      trail = trails[fallen.find((index, circle)) else return]
      expect viewing.movie.attribute(trail, "stroke") == viewing.movie.attribute(circle, "fill")

      dashes = page.dashes(viewing.movie, trail)
      is_lying = frame.stones[index]?.place is some(:on_ground(_))
      expect (viewing.movie.attribute(trail, "class") == "trail old") == is_lying
      expect if is_lying { dashes.all(length => length <= 9.0) } else { dashes.size == 1 }

      (stone, end) =
        (viewing.movie.place(circle, time), page.end_of_trail(viewing.movie, trail, time))
      expect (end.x - stone.x).hypot(end.y - stone.y) < 1.0
    })
  }
}

// Between frames, a marked stone keeps pace with its trail's end. It's only above or below that
// where the ice, as it's then drawn, doesn't hold the trail.
pub fn check_trails_keep_up(viewing: Viewing) {
  for time in viewing.moments(3) {
    surface = viewing.surface(time)
    circles = viewing.movie.all("class", "marked").filter(id => viewing.movie.is_shown(id, time))
    for at, trail in page.trails(viewing.movie, time) {
      (stone, end) =
        (viewing.movie.place(circles[at], time), page.end_of_trail(viewing.movie, trail, time))
      is_held = y_at(surface, end.x) < end.y < y_at(viewing.ground, end.x)
        and [surface, viewing.ground].all(line => distance_to(line, end) > 2.0)
      expect stone.x.is_near(end.x, 2.0) and (stone.y.is_near(end.y, 2.0) or not is_held)
    }
  }
}

// Returns where a stone really is, if the ice has it.
fn carried_place(viewing: Viewing, glacier: Glacier, index: Int) -> Point? {
  stone = try glacier.stones[index]
  if stone.place is :on_ground(_) { return none }

  // The ice and the ground are drawn straight from the middle of one column to the next.
  middles = (F64(stone.position) / 1e6 - 0.5).clamp(0.0, 118.999999)
  cell = middles.to_int() else panic("it's a column")
  heights = [cell, cell + 1].map(each => {
    glacier.terrain.bed[each] + stone.level() * glacier.ice.meters(each)
  })

  meters = heights[0] + (heights[1] - heights[0]) * (middles - F64(cell))
  Point { x: viewing.x_of(stone.position), y: viewing.up.at(meters) }
}

// Each trail starts where its stone fell, which is where the ice first carried it, and passes every
// place that the ice had it as a year began. It's all in the scene.
fn check_trails_are_true(viewing: Viewing, valley: Str) {
  falls = scenario_of(valley).falls
  lines = page.trails(viewing.movie, none).map(trail => viewing.movie.corners(trail, none))
  expect lines.size == viewing.record.stories.size
  for at, story in viewing.record.stories {
    expect lines[at][0].x.is_near(viewing.across.at(falls[story.index].distance), 9.0)
    expect lines[at].all(corner => corner.y > scene.top)
  }

  _ = watch(
    valley,
    now => for at, story in viewing.record.stories {
      if carried_place(viewing, now, story.index) is some(place) {
        expect distance_to(lines[at], place) < 5.0
      }
    },
  )
}

type BumpyYear = Int where 0 <= it <= 505

test "a waypoint keeps all the ice that its height depends on, anywhere in the valley" {
  var ice = Ice.new()
  for cell in 0..cell_count { ice.weather(cell, (1 + cell * cell) * per_meter, 0) }

  for position in 0..valley_end by per_cell / 2 {
    for nearby in [position, position + per_cell / 2 - 1] {
      var story = Story { index: 0, name: "Ruby" }
      story.extend_trail(0, [Stone { position: nearby, place: :on_ice }], ice)
      expect height_of(story.trail[0], List.filled(cell_count, 0.0))
        == sample(ice.all_meters(), x_of(nearby))
    }
  }
}

test "a trail is dashed while its stone lies, and whole again when the ice takes that back" {
  viewing = Viewing(whole_record(pausing_twice, 15))
  check_marked_stones(viewing)
  trails = viewing.times.filter_map(time => page.trails(viewing.movie, time).first())
  var classes = trails.map(trail => viewing.movie.attribute(trail, "class"))
  classes.dedup()
  expect classes == ["trail", "trail old", "trail", "trail old"]
}

test "a later start opens on trails that go wherever the ice has carried their stones" {
  // By 560 the ice has all gone, so the trails are far higher than anything else.
  valley = """
    ground 0 2100
    ground 5000 2000
    climate 0 3 1.9
    climate 400 3 1.9
    climate 450 0 9
    climate 600 0 9
    rockfall 0 0 0
    stone 200 400 X
    """
  viewing = Viewing(whole_record(valley, 15, each(300, 560)))
  check_marked_stones(viewing)
  trail = viewing.movie.corners(page.trails(viewing.movie, 0.0)[0], 0.0)
  expect trail.all(corner => corner.y > scene.top)

  var years_carried = 0
  _ = watch(valley, now => {
    if now.year < viewing.record.frames[0].year
        and now.stones[0] is some(stone)
        and stone.place is not :on_ground(_) {
      meters = now.terrain.bed[stone.cell()] + stone.level() * now.ice.meters(stone.cell())
      at = Point { x: viewing.x_of(stone.position), y: viewing.up.at(meters) }
      expect distance_to(trail, at) < 6.0
      years_carried += 1
    }
  })

  expect years_carried >= 100
}

test "over any ground, and whatever years are shown, a trail is its stone's real path" (
  bumpy: Bumpy,
  falls: [(BumpyYear, Tenths); 3],
  from: BumpyYear,
) {
  set_time_limit(120s)
  stones = falls.map(((year, spot)) => "stone {year} {bumpy.meters() * spot / 10} X\n")
  valley = bumpy.text() + stones.join("")
  viewing = Viewing(whole_record(valley, 3, from))
  check_trails_are_true(viewing, valley)
  check_marked_stones(viewing)
  check_trails_keep_up(viewing)
  check_no_stone_strays(viewing, viewing.moments(3))
}

test "a trail starts where its stone lay, even if the ice takes that far away within a year" {
  steep = """
    ground 0 300
    ground 100 0
    climate 0 50 -9
    climate 3 50 -9
    rockfall 0 0 0
    stone 0 50 X
    """
  check_trails_are_true(Viewing(whole_record(steep, 15, each(0, 2))), steep)
}

test "in a long history, a trail starts where its stone fell" {
  set_time_limit(120s)
  (valley, meters, is_still) = each((long_history, 640.0, false), (ages, 600.0, true))
  record = whole_record(valley, 15)
  movie = page.play(record, is_still)
  trails = movie.all("class", "trail old")
  expect trails.size == record.stories.size
  for trail in trails {
    expect movie.corners(trail, none)[0].x.is_near(page.x_at(meters / 8000.0), 0.1)
  }
}
