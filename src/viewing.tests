// A finished time-lapse as someone watches it, beside the record of what was simulated.
import ./chronicle { Chronicle }
import ./frames { Frame }
import ./page
import ./playback { Movie, number_in }
import ./view { Point }

// Outlines are drawn in steps of a quarter pixel, and the scales are read to a tenth.
pub const slack = 0.5

// One of the picture's two scales, as its first and last marks give it.
pub data Scale { meters: (F64, F64), pixels: (F64, F64) }

pub fn Scale.at(self, meters: F64) -> F64 {
  @pixels.0 + (@pixels.1 - @pixels.0) * (meters - @meters.0) / (@meters.1 - @meters.0)
}

fn scale_of(movie: Movie, marks: [Int], axis: Str) -> Scale {
  (first, last) = (marks[0], marks[marks.size - 1])
  meters = [first, last].map(id => number_in(movie.text(id).trim_suffix(" m").replace(",", "")))
  Scale {
    meters: (meters[0], meters[1]),
    pixels: (movie.number(first, axis), movie.number(last, axis)),
  }
}

pub data Viewing {
  record: Chronicle,
  movie: Movie,
  across: Scale,
  up: Scale,
  ground: List<Point>,
  times: List<F64>,  // at which the clock turns to each frame's year
}

pub fn Viewing.new(record: Chronicle) -> Viewing {
  movie = page.play(record)
  clocks = page.clocks(movie)
  expect clocks.map(id => movie.text(id)) == record.frames.map(frame => "{frame.year}")
  Viewing {
    across: scale_of(movie, page.distance_marks(movie), "x"),
    up: scale_of(movie, page.height_marks(movie), "y"),
    ground: page.ground(movie),
    times: clocks.map(id => movie.entrance(id)),
    record,
    movie,
  }
}

pub fn Viewing.x_of(self, position: Int) -> F64 {
  @across.at(F64(position) / 120e6 * @record.glacier.valley.length())
}

// Returns the top of the ice, which is the ground where there's none.
pub fn Viewing.surface(self, time: F64?) -> List<Point> {
  @movie.corners(@movie.only("class", "surface"), time)
}

// The same for the mounds.
pub fn Viewing.rubble(self, time: F64?) -> List<Point> {
  page.head_to_foot(@movie.corners(@movie.only("class", "rubble"), time))
}

// Checks each frame at its time, and the last one as a viewer that can't animate shows it too.
pub fn Viewing.each_frame(self, check: fn(Frame, F64?)) {
  for index, frame in @record.frames { check(frame, @times[index]) }

  last = @record.frames[@record.frames.size - 1]
  check(last, 0.999)
  check(last, none)
}

// Returns the times that divide each gap between frames into equal parts.
pub fn Viewing.moments(self, parts: Int) -> List<F64> {
  List.filled_by((@times.size - 1) * parts + 1, index => {
    (from, to) = (@times[index / parts], @times[index.ceil_div(parts)])
    from + (to - from) * F64(index % parts) / F64(parts)
  })
}

// Returns each stone that falls, as its index and its circle. The marked ones come last in both.
pub fn Viewing.circles(self) -> List<(Int, Int)> {
  stones = @record.glacier.stones
  fallen = List.filled_by(stones.size, index => index).filter(index => stones[index] is not none)
  circles = @movie.all("class", "stone") + @movie.all("class", "marked")
  expect circles.size == fallen.size
  List.filled_by(fallen.size, at => (fallen[at], circles[at]))
}
