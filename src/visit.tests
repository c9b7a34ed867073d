// These tests watch the finished time-lapse, and set what it shows beside what was simulated.
import ./chronicle { Chronicle, Frame }
import ./picture
import ./playback { Movie, number_in, y_at }
import ./samples { larch }
import ./view { Point }

// Outlines are drawn in steps of a quarter pixel, and the scales are read to a tenth.
const slack = 0.5

// One of the picture's two scales, as its first and last marks give it.
data Scale { meters: (F64, F64), pixels: (F64, F64) }

fn Scale.at(self, meters: F64) -> F64 {
  @pixels.0 + (@pixels.1 - @pixels.0) * (meters - @meters.0) / (@meters.1 - @meters.0)
}

fn scale_of(movie: Movie, class: Str, axis: Str) -> Scale {
  // Each number comes just after its tick.
  ticks = movie.all("class", "tick")
  marks = movie.all("class", class).filter(id => ticks.has(id - 1))
  (first, last) = (marks[0], marks[marks.size - 1])
  meters = [first, last].map(id => number_in(movie.text(id).trim_suffix(" m").replace(",", "")))
  Scale {
    meters: (meters[0], meters[1]),
    pixels: (movie.number(first, axis), movie.number(last, axis)),
  }
}

data Visit {
  record: Chronicle,
  movie: Movie,
  across: Scale,
  up: Scale,
  ground: List<Point>,
  times: List<F64>,  // at which the caption turns to each frame's year
}

fn Visit.new(record: Chronicle) -> Visit {
  movie = Movie(picture.draw(record, false))
  captions = movie.all("class", "large end")
  expect captions.map(id => movie.text(id)) == record.frames.map(frame => "{frame.year}")
  Visit {
    across: scale_of(movie, "small middle", "x"),
    up: scale_of(movie, "small end", "y"),
    ground: movie.corners(movie.only("stroke", "#6b5a4b"), none),
    times: captions.map(id => movie.entrance(id)),
    record,
    movie,
  }
}

fn Visit.x_of(self, position: Int) -> F64 {
  @across.at(F64(position) / 120e6 * @record.glacier.valley.length())
}

fn Visit.outline(self, class: Str, time: F64?) -> List<Point> {
  @movie.corners(@movie.only("class", class), time)
}

// Checks each frame at its time, and the last one as a viewer that can't animate shows it too.
fn Visit.each_frame(self, check: fn(Frame, F64?)) {
  for index, frame in @record.frames { check(frame, @times[index]) }

  last = @record.frames[@record.frames.size - 1]
  check(last, 0.999)
  check(last, none)
}

fn Visit.check_ice(self) {
  @each_frame((frame, time) => {
    surface = @outline("surface", time)
    for cell, bed in @record.glacier.terrain.bed {
      x = @x_of(cell * 1_000_000 + 500_000)
      expect y_at(@ground, x).is_near(@up.at(bed), slack)
      expect y_at(surface, x).is_near(@up.at(bed + frame.thickness[cell]), slack)
    }
  })
}

// The history takes the first 45 of the loop's 50 seconds, at an even pace.
fn Visit.check_pace(self) {
  (first_year, last_year) = (@record.frames[0].year, @record.glacier.year)
  for index, frame in @record.frames {
    share = F64(frame.year - first_year) / F64(last_year - first_year)
    expect @times[index].is_near(0.9 * share, 1e-5)
  }

  captions = @movie.all("class", "large end")
  @each_frame((frame, time) => {
    shown = captions.filter(id => @movie.is_shown(id, time))
    expect shown.map(id => @movie.text(id)) == ["{frame.year}"]
  })
}

fn Visit.check(self) {
  @check_pace()
  @check_ice()
}

test "the example's time-lapse shows what happened" {
  Visit(chronicle.record(larch(), 2000, 15)).check()
}
