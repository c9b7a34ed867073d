import ./glacier { Glacier }
import ./lettering { Writing, set_width }
import ./page
import ./picture
import ./samples {
  Rough, big_valley, larch, ramp, record_until, scenario_of, whole_record, with_writing,
}
import ./view { Point }

// Works out the fastest surface speed from the glacier's shape alone.
fn speed_by_law(record: Chronicle, frame: Frame) -> F64 {
  (bed, thickness) = (record.glacier.terrain.bed, frame.thickness)
  speeds = List.filled_by(119, cell => {
    drop = bed[cell] + thickness[cell] - bed[cell + 1] - thickness[cell + 1]
    1.15 * 3.6e-5 * thickness[cell].powi(4) * (drop / drop.hypot(4000.0 / 120.0)).powi(3)
  })

  speeds.max() else 0.0
}

type Kilometers = Int where 1 <= it <= 100

type Hundredths = Int where -60 <= it <= 60

// A frame's caption is of the step that led up to it.
fn check_arrows(valley: Str) {
  record = whole_record(valley, 3)
  var glacier = Glacier(scenario_of(valley)), travels = List<F64>()
  for frame in record.frames[1..] {
    glacier.pass_year((motion, _, _) => {
      travels = List.filled_by(120, cell => motion.travel_below(cell))
    })

    caption = frame_caption(record, frame)
    if caption.text().contains("The ice is flowing") {
      goes_up = travels.any(up => travels.all(other => -up > other))
      expect caption.text().contains("{if goes_up { "◄" } else { "►" }} The ice is flowing")
    } else {
      // The longest step is an eighth of a year, and the surface is faster than the mean.
      expect frame.thickness.all(meters => meters == 0.0)
        or travels.all(cells => cells.abs() * glacier.terrain.cell_width * 8.0 < 0.05)
    }
  }
}

type Peak = Int where 1 <= it <= 11

pub fn check_title(title: Str) {
  movie = page.play(whole_record(with_writing(title, "A", 0), 15))
  end = movie.place(page.title(movie), none, Point {
    x: set_width(title, Writing.title.size),
    y: 0.0,
  })

  for year in page.clocks(movie) {
    expect end.x < movie.number(year, "x") - set_width(movie.text(year), Writing.clock.size)
  }
}

test "the captions set the front's motion beside the ice's" {
  record = record_until(larch, 1850, 15)
  for (year, front) in [(1620, "is advancing"), (1800, "has paused"), (1850, "is melting back")] {
    frame = record.frames.first_where(each => each.year == year) else panic("there's a frame")
    caption = frame_caption(record, frame)
    expect caption.text().contains("The front {front}")
    expect caption.text().contains("The ice is flowing downhill")
    expect (frame.ice_velocity / speed_by_law(record, frame)).is_near(1.0, 0.02)
  }

  expect frame_caption(record, record.frames[0]).text().contains("There is no ice")
}

test "starting later changes no year's caption" {
  (later, in_full) = (record_until(larch, 1850, 15, 1725), record_until(larch, 1850, 15))
  for frame in later.frames {
    if in_full.frames.first_where(each => each.year == frame.year) is some(same) {
      expect frame_caption(later, frame).text() == frame_caption(in_full, same).text()
    }
  }
}

test "ice that fills the valley isn't said to have paused" {
  record = whole_record(ramp("climate 0 3 -9\nclimate 40 3 -9"), 15)
  expect frame_caption(record, record.frames[40]).text().contains("runs on out of the valley")
}

test "the front's speed is in meters a year, up to both ends of the history" {
  fronts = List.filled_by(20, year => 900.0 - 3.0 * F64(year))
  expect front_speed(fronts, each(0, 10, 19)) == -3.0 and front_speed([5.0], 0) == 0.0
}

test "a front that stands still between a first snow and a sudden thaw is said to have paused" {
  thaw = ramp("climate 0 4 5\nclimate 20 4 5\nclimate 21 0 15\nclimate 26 0 15")
  record = whole_record(thaw, 15)
  expect record.fronts[1..22].all(front => front.is_near(1062.0, 1.0))
  for frame in record.frames[1..21] {
    expect frame_caption(record, frame).text().contains("The front has paused")
  }

  expect frame_caption(record, record.frames[21]).text().contains("The front is melting back")
}

test "a big glacier's steady retreat isn't called a pause" {
  record = whole_record(big_valley, 15, 1600)
  expect record.frames.size == 81
  for frame in record.frames {
    expect frame_caption(record, frame).text().contains("◄ The front is melting back")
  }
}

test "a big glacier that has settled is said to have paused" {
  record = record_until(big_valley, 1400, 15)
  last = record.frames[record.frames.size - 1]
  expect frame_caption(record, last).text().contains("■ The front has paused")
}

// A caption is on show while its year passes, and the last one follows the year before it.
test "in any valley, the front's caption agrees with what it's seen to do" (rough: Rough) {
  record = whole_record(rough.text(), 3)
  limit = min(3.0, record.glacier.terrain.cell_width / 10.0)
  for frame in record.frames {
    year = min(frame.year, 11)
    meters = record.fronts[year + 1] - record.fronts[year]
    caption = frame_caption(record, frame)
    if caption.text().contains("is advancing") { expect meters > 0.2 * limit }
    if caption.text().contains("is melting back") { expect meters < -0.2 * limit }
    if caption.text().contains("has paused") { expect meters.abs() < 5.0 * limit }
  }
}

// The snow line starts halfway up the valley, and moves steadily. The ice is too thin to flow much,
// so the front goes from a standstill to many meters a year.
test "in a valley of any length, a moving front isn't called paused, and a still one is" (
  length: Kilometers,
  warming: Hundredths,
) {
  profile = "ground 0 3000\nground {1000 * length} 2000\nrockfall 0 0 0"
  history = "climate 0 1 3.9\nclimate 40 1 {3.9 + F64(warming) / 100.0}"
  record = whole_record("{profile}\n{history}", 15)
  limit = min(3.0, F64(1000 * length) / 120.0 / 10.0)
  for frame in record.frames[5..36] {
    fronts = record.fronts[frame.year - 4..frame.year + 5]
    moves = List.filled_by(8, year => fronts[year + 1] - fronts[year])
    caption = frame_caption(record, frame)
    if moves.all(meters => meters > limit) { expect caption.text().contains("is advancing") }
    if moves.all(meters => meters < -limit) { expect caption.text().contains("is melting back") }
    if moves.all(meters => meters.abs() < limit) { expect caption.text().contains("has paused") }
  }
}

test "ice that runs fastest toward the valley's head has an arrow that way" {
  divide = """
    ground 0 2000
    ground 5000 3000
    ground 6000 2000
    climate 0 3 7.2
    climate 150 3 7.2
    """
  record = whole_record(divide, 15)
  caption = frame_caption(record, record.frames[record.frames.size - 1])
  expect caption.text().contains(">◄ The ice is flowing downhill at up to 21 m a year<")
}

test "in any valley, the ice's arrow points the way that the fastest ice goes" (rough: Rough) {
  check_arrows(rough.text())
}

test "wherever a divide is, the arrow is that of its faster side" (peak: Peak) {
  profile = "ground 0 2000\nground {500 * peak} 3000\nground 6000 2000"
  check_arrows("{profile}\nclimate 0 8 6\nclimate 12 8 6")
}

test "a title in capitals stays clear of the year" {
  check_title("THE GREAT WESTERN MOUNTAIN MEADOW GLACIER OF WYOMING")
}

test "the key explains the trails" {
  still = picture.draw(whole_record(ramp("climate 0 4 5\nclimate 5 4 5"), 15), true)
  expect still.contains("path, dashed while it lies on the ground.")
}
