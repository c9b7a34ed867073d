import ./page { scene }
import ./viewing { Viewing, slack }

// The mountains are white down to where a year's snow just melts, if that's in the scene.
pub fn check_snow_line(viewing: Viewing) {
  (snow, valley) = (page.snow(viewing.movie), viewing.record.glacier.valley)
  viewing.each_frame((frame, time) => {
    climate = valley.climate_in(frame.year)
    y = viewing.up.at(valley.foot().height + (climate.warmth - climate.snowfall / 1.6) / 0.0065)
    if climate.snowfall > 0.0 and scene.top < y < scene.bottom {
      expect viewing.movie.place(snow, time).y.is_near(y, slack)
    }
  })
}
