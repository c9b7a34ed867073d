import ./geometry { are_clear }
import ./lettering { area_of_text, key_and_labels, unescaped }
import ./page
import ./playback { y_at }
import ./samples { Posts, Rough, lines_of, long_ramp, pausing_twice, scenario_of, whole_record }

// Each post stands on the ground, in front of the ice and the mounds. A line joins it to its name,
// which is in the scene and clear of the others, the labels and the key.
pub fn check_landmarks(valley: Str) {
  movie = page.play(whole_record(valley, 3))
  scenario = scenario_of(valley)
  signs = page.signs(movie)
  expect signs.size == scenario.landmarks.size
  ground = page.ground(movie)
  var taken = key_and_labels(movie)
  for index, landmark in scenario.landmarks {
    sign = signs[index]
    foot = movie.corners(sign.post, none)[0]
    x = page.x_at(landmark.distance / scenario.valley.length())
    expect foot.x.is_near(x, 0.1)
    expect y_at(ground, x).is_near(foot.y, 0.2)
    expect sign.post > max(movie.only("class", "surface"), movie.only("class", "rubble"))

    name = area_of_text(movie, sign.name, :sign)
    expect unescaped(movie.text(sign.name)) == landmark.name
    expect page.is_in_scene(name) and taken.all(other => are_clear(name, other))
    taken.push(name)

    [start, end] = movie.corners(sign.tether, none) else panic("a tether is one line")
    expect start.x == foot.x and name.top < end.y < name.bottom
    expect name.left - 5.0 < end.x < name.right + 5.0
  }
}

test "signs that can't all fit are set smaller" {
  at = Point { x: 600.0, y: 400.0 }
  posts = List.filled(12, Post { name: "W".repeat(30), foot: at, wanted: at })
  crowded = Area { left, top: top + 50.0, right, bottom }
  signs = place_signs(posts, [crowded])
  for index, sign in signs {
    expect left < sign.left and sign.right < right and top < sign.top and sign.bottom <= crowded.top
    expect not signs[..index].any(other => sign.overlaps(other))
  }
}

test "in any valley, every landmark has its post, and a name that can be read" (
  rough: Rough,
  posts: Posts,
) {
  check_landmarks(rough.text() + posts.lines(scenario_of(rough.text()).valley.length()))
}

test "twelve of the widest names fit at the head, by the ridges' labels, or under the key" {
  set_time_limit(120s)
  posts = "landmark {each(0, 4000, 5000)} {"@".repeat(30)}\n".repeat(12)
  profile = each(long_ramp(""), "ground 0 2000\nground 4500 3000\nground 5000 2000\n")
  check_landmarks(profile + lines_of(pausing_twice, "climate") + posts)
}
