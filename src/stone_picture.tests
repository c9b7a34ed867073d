import ./geometry { distance_to }
import ./playback { y_at }
import ./viewing { Viewing }

// Whenever it's stopped, each stone is within 5 pixels of the ice, a mound or the ground's surface.
pub fn check_no_stone_strays(viewing: Viewing, times: [F64]) {
  circles = viewing.circles()
  for time in times {
    (surface, rubble) = (viewing.surface(time), viewing.rubble(time))
    for (_, circle) in circles {
      if not viewing.movie.is_shown(circle, time) { continue }

      at = viewing.movie.place(circle, time)
      expect min(y_at(surface, at.x), y_at(rubble, at.x)) - 4.0
          < at.y
          < y_at(viewing.ground, at.x) + 4.0
        or [surface, rubble, viewing.ground].any(line => distance_to(line, at) < 5.0)
    }
  }
}
