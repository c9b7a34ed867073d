fn five_frames() -> Timeline { Timeline.through([1900, 1910, 1920, 1930, 1945]) }

fn keys_of(animation: Html) -> Text { animation.text().cut_text("keyTimes=").1 else "none" }

test "a value that stays the same is given only at the ends of its stay" {
  expect keys_of(five_frames().animate(:dashes, ["1", "1", "1", "2", "2"]))
    == "'0;0.4;0.6;1' values='1;1;2;2'/>"
  expect keys_of(five_frames().animate(:dashes, ["1", "2"], first: 2))
    == "'0;0.4;0.6;1' values='1;1;2;2'/>"
  expect keys_of(five_frames().animate(:dashes, ["1", "1"])) == "none"
}

test "content is displayed in just its frames" {
  shown = five_frames().show([false, true, true, false, false], "<a></a>")
  expect shown.text().starts_with("<g display='none'>")
  expect keys_of(shown) == "'0;0.2;0.6' values='none;inline;none'/><a></a></g>"
}

test "a still has only the last frame" {
  still = Timeline.still()
  expect still.show([true, false], "<a></a>").text() == ""
  expect still.show([false, true], "<a></a>").text() == "<a></a>"
  expect still.move([Point { x: 1.0, y: 2.0 }, Point { x: 3.04, y: 4.5 }], "").text()
    == "<g transform='translate(3 4.5)'></g>"
}

fn note(first_year: Int, last_year: Int) -> Note { Note { first_year, last_year, words: "Hi" } }

// Returns how many seconds each frame lasts.
fn lengths_with(notes: [Note]) -> List<F64> {
  timeline = Timeline.through([1900, 1901, 1903, 1910, 1945], notes)
  ends = timeline.times[1..] + [1.0]
  List.filled_by(5, index => ((ends[index] - timeline.times[index]) * timeline.seconds).round_to(2))
}

test "a short note slows its own frames evenly, and no others" {
  expect lengths_with([]) == [1.0, 2.0, 7.0, 35.0, 5.0]
  expect lengths_with([note(1890, 1902)]) == [1.67, 3.34, 7.0, 35.0, 5.0]
  expect lengths_with([note(1901, 1902), note(1900, 1900)]) == [5.01, 5.01, 7.0, 35.0, 5.0]
}

test "a note that's long enough, or isn't shown, slows nothing" {
  expect lengths_with([note(1903, 1909), note(1910, 1950), note(1800, 1899)]) == lengths_with([])
}

test "something can move between frames, and waits at its first place until its time" {
  instants = [Instant { frame: 1 }, Instant { frame: 1, share: 0.25 }, Instant { frame: 2 }]
  expect keys_of(five_frames().at(instants).animate(:dashes, ["1", "5", "2"]))
    == "'0;0.2;0.25;0.4;1' values='1;1;5;2;2'/>"
}

test "an instant keeps its place between two frames that are very close" {
  timeline = Timeline.through([0, 100_000, 100_003, 200_000])
  instants = [Instant { frame: 1 }, Instant { frame: 1, share: 0.4 }, Instant { frame: 2 }]
  expect timeline.at(instants).times == [0.45, 0.450004, 0.45001]
}
