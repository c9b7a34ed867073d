# The Glacier's Conveyor Belt

A retreating glacier doesn't slide back uphill. Its ice keeps flowing down, and the front just melts
faster than the ice arrives. This command shows that. From a valley's side profile and a history of
snowfall and warmth, it makes an SVG time-lapse, in which yearly layers bend inside the ice, and
stones are buried, carried, uncovered and left in dated ridges where the front paused.

## Running it
Build it with `stet build`, which writes tmp/main. Then:

    tmp/main examples/larch.valley -o larch.svg                        # the time-lapse
    tmp/main examples/larch.valley --still --year 1750 -o poster.svg   # one year, for printing
    tmp/main examples/larch.valley --report                            # the story, as text

Open the time-lapse in a web browser, where it loops every 50 seconds, unless notes slow it. A viewer
that can't animate shows its last year. `--from` starts later, `--year` stops the history early, and
`--ridge-stones` sets how many stones make a ridge (15 by default). Without `-o` the output is
printed, and `-` reads the valley from standard input. The exit code is 2 for bad input, and 3 if
the output can't be written. A closed pipe exits 141. `-o` may not name the valley file, even if that
comes by `<`.

The caption says that the front has paused only if it moves under 3 m a year, and would take over
ten years to cross a 120th of the valley. Otherwise it gives the front's direction and speed. The
pause that makes a ridge has no such limit in meters.

A ridge is dated by when its stones were last put down. A front that creeps forward picks them up
and drops them again, so a ridge can be far younger than the pause that gathered it. If the ice
leaves a heap and comes back, each visit that paused and left enough stones is a ridge of its own.

A ridge's label goes up as soon as enough stones have come to make one, and counts them as it grows:
"since 1603", "ridge of 150 stones so far". After its last stone, and in a still, the label gives its
dates and its whole count.

## Giving a talk
[examples/bear.valley](examples/bear.valley) is a talk, with four landmarks and three notes:

    tmp/main examples/bear.valley --from 1850 --year 2025 -o talk.svg
    tmp/main examples/bear.valley --from 1850 --year 2025 --report

`--from` takes any year from the history's first to the last one shown, which gives a still. The
earlier years still happen, so this talk opens with stones A and B already in their heap. The clock,
the charts and the report's account of the ice cover just the years shown. Stones and ridges are
reported for the whole history. If the talk opens on a ridge that's partly built, its line says how
far it had got:

    1603 to 1883: 166 stones at 4,734 m, 150 of them before 1850

A landmark is drawn as a named post, and the report says in which of the shown years it had at least
a meter of ice over it:

    Old bridge at 4,300 m: under ice 1850 to 1908; up to 93 m deep.

A note is up while the clock shows one of its years. If that would be under five seconds, the whole
time-lapse slows there, and the loop is longer. A still shows its year's note, and the report none.

## The valley file
Start from [examples/larch.valley](examples/larch.valley). Each line is one of these, or is blank,
or is a comment that begins with `#`.

| Line | Meaning |
|-|-|
| `ground DISTANCE HEIGHT` | A point of the profile, in meters. Give two or more, from distance 0 at the head to the foot, which is 100 m to 1,000 km away and no higher than the head. Heights are -1000 to 10000. |
| `climate YEAR SNOWFALL WARMTH` | Snowfall in meters of ice a year (0 to 50), and the summer's °C at the foot (-50 to 50). Give two or more, in order, from the years -100000 to 100000. The climate changes evenly between them. |
| `title WORDS` | Optional. |
| `rockfall FROM TO STONES` | Up to 10000 stones fall between two distances, evenly over the history. With no such line, 300 fall on the upper valley. |
| `stone YEAR DISTANCE NAME` | A marked stone, with its own trail and story, in one of six colors, which later ones share. With no such line, three are marked for you. Its trail is faint and dashed while it lies on the ground. Up to eight, with names of up to 20 characters, have their names clear of all other writing. More are accepted, but their names may overlap. |
| `landmark DISTANCE NAME` | A place that visitors know. Give up to 12, with names of up to 30 characters. |
| `note FROM TO WORDS` | Up to 160 characters to show in those years of the history, both included. Give up to 20, in any order. No two may share a year. |

The valley starts bare, so allow a century or two for the glacier to grow. Each °C melts 1.6 m of
ice a year, and the air is 0.65 °C cooler for each 100 m of height. A front answers the climate
decades late, so the clearest ridges come from a warm spell followed by a long, slightly cooler one.
This is a model for teaching, and not for forecasts.

Larch Valley takes under a second, and makes a file of 5 MB. A real valley's 200,000 years take about
a quarter of a minute, and a very short, steep and snowy one is far slower for each year.

## What's proved, and what's tested
The simulation divides the valley into 120 columns, and the time-lapse is drawn from frames, each of
which is the valley as a year begins. These are proved for every valley and history.

The ice and the stones:
- The ice is never less than nothing thick. Its total is exactly what fell as snow, less what melted
  and what left by the foot.
- Every stone that has fallen is on the ice, inside it or on the ground, in every frame. A stone on
  or in the ice has at least a meter of ice in its column.
- A stone only moves the way that ice flows into or out of its column. So in a year when no ice runs
  toward the head, no stone does. That the ice itself runs downhill is only tested.
- A stone on the ground keeps its place and its date unless 10 m of ice covers it. It only counts as
  deposited if the ice had it, and left it where there's under a meter. It's dated to that year.
- In every frame, the layers are in order between the bed and the surface, because each step of the
  flow clamps them there.
- `--from` skips no year of the simulation, and landmarks and notes don't change how it starts. That
  none of them changes the ice or the stones later on is only tested.
- A landmark's years under ice are exactly the shown years that began with at least a meter of ice
  in its column, even those that have no frame. Its greatest depth is only tested.

The ridges that are found, in the last year shown:
- Each has at least `--ridge-stones` stones, in a heap under three columns wide, and its middle is in
  that heap. No stone counts in two ridges.
- Its count is exactly the heap's stones that were deposited in its years. Some came in its first
  year, and some in its last.
- It's one whole visit of the ice. An edge of the ice was near the heap at every new year between its
  first stone and its last, and the heap's other stones came before the ice arrived or after it went
  away. Where the edges were, and that near means three columns, are only tested.
- Its label counts exactly its own stones that were left before the frame's year, and is up in just
  the frames where that's at least `--ridge-stones`. The count never falls, and is never more than
  the stones that lie there. It reaches the ridge's total in the first frame after the last stone.

It isn't proved that any ridge is found, or that the front paused at one. Nor is it proved that a
frame has its year's ice and stones exactly as they were simulated. And nothing is proved about
reading the file, turning its meters into columns and back, or writing the SVG and the report.

Only tested:
- How much ice falls, melts and moves, and where its layers and stones go. They're compared with a
  slow, plain model for 60 years, in generated valleys with humps, hollows and a changing climate.
  The ice and the layers have to agree to 1.5%, and all but 3 of 60 stones to about 3%.
- That ice and stones only go downhill, and keep going in a retreat, over centuries in generated
  valleys that fall all the way.
- In those valleys, that a visit leaves a ridge just if the front paused there, and that a settled front
  leaves one.
- That the ridges are just the visits with enough stones and a pause, and have their dates, count
  and middle. They're compared with a plain model, in generated histories that retreat and advance
  again.
- That piles of stones three or more columns apart are found as separate ridges, if the ground
  between is nearly bare.
- What a visitor sees. A small SVG player in the tests plays the finished time-lapse of the example
  and of generated valleys, and reads back the ice, the layers, the stones, their trails, their
  mounds' size and the ridges' labels. No test uses a real browser.
- That between frames too, every stone is within 5 pixels of the ice, a mound or the ground.
- That a trail starts where the ice first carried its stone, and follows the stone's real path.
- That each frame has the ice and stones that were simulated for its year, whatever `--from`, the
  landmarks and the notes are. That a late start opens on the earlier layers and trails.
- That landmarks' names and notes are in the scene or below it, and clear of each other, the labels
  and the key, going by Helvetica's widths. Other letters than ASCII's are given room by a guess. That each note is up
  in just its years, and for five seconds.
- That in every frame, eight marked stones' names are in the scene, joined to their stones and clear
  of all other writing, and that a name stays put while its stone does.
- That a ridge's label shows its count in the right words and keeps one place, and that both wordings
  are in the scene, on plain rock and clear of the other labels. That the report gives the count
  before `--from`.
- Reading the file, the report, the captions and the charts' scales, and that the title, the stones'
  names and the ridges' labels fit.
- That `-o` refuses the valley file.

Checked as the program runs: that a layer's height is a number, and any arithmetic, index or
`require` that the compiler couldn't prove safe.
