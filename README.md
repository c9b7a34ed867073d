# The Glacier's Conveyor Belt

This command helps a park ranger show visitors that a retreating glacier doesn't slide back uphill.
Its ice keeps flowing down, and the front just melts faster than the ice arrives. The ranger gives a
valley's side profile and a history of snowfall and warmth, and the command makes an SVG time-lapse.
In it, yearly layers bend inside the ice, and stones are buried, carried, uncovered and left in
dated ridges where the front paused. It's a model for teaching, and not for forecasts.

## Running it
From the project's folder, build the program and make a time-lapse of the example valley:

    stet build
    tmp/main examples/larch.valley -o larch.svg

The second command prints nothing, and saves a file of 5 MB in about a second. Open larch.svg in a
web browser, where it loops every 50 seconds. A viewer that can't animate shows its last year.

The same story can be told as text:

    tmp/main examples/larch.valley --report

That prints:

    Larch Valley, 1500 to 2000
    The front is 1,421 m from the valley's head.

    Ice, in cubic meters for each meter of the valley's width:
      fell as snow       9,510,800
      melted             9,409,851
      left the valley            0
      remains              100,949

    Stones, of 403 that have fallen:
      on the ice                43
      inside the ice            80
      on the ground            280

    Ridges, where the front paused:
      1716 to 1731: 28 stones at 3,800 m
      1778 to 1838: 40 stones at 2,804 m
      1882 to 1958: 49 stones at 1,867 m

    Marked stones:
      Ruby fell at 600 m in 1560, was buried in 1560, came out in 1702, and was left at 3,788 m in 1727.
      Amber fell at 450 m in 1650, was buried in 1650, came out in 1789, and was left at 2,735 m in 1838.
      Jade fell at 400 m in 1780, was buried in 1780, came out in 1927, and was left at 1,783 m in 1962.

| Option | What it does |
|-|-|
| `-o FILE` | It saves the output, which is otherwise printed. It may not name the valley file, even if that comes by `<`. |
| `--still` | It draws only the last year, for a poster. |
| `--report` | It tells the story as text, in place of a picture. |
| `--from YEAR` | It shows only the years from this one on. |
| `--year YEAR` | It stops the history at this year. |
| `--ridge-stones N` | It sets how many stones make a ridge, which is otherwise 15. |

Give `-` in place of the valley file to read standard input. The exit code is 2 for bad input, 3 if
the output can't be written, and 141 if a pipe is closed.

## Reading the picture
The caption says that the front has paused only if it moves under 3 m a year, and would take over
ten years to cross a 120th of the valley. Otherwise it gives the front's direction and speed. The
pause that makes a ridge has no such limit in meters.

A ridge is dated by when its stones were last put down. A front that creeps forward picks them up
and drops them again, so a ridge can be far younger than the pause that gathered it. If the ice
leaves a heap and comes back, each visit that paused and left enough stones is a ridge of its own.

A ridge's label goes up as soon as enough stones have come to make one, and counts them as it grows:
"since 1603", "ridge of 150 stones so far". After its last stone, and in a still, the label gives
its dates and its whole count.

The three charts below the valley show the snowfall, the warmth and the glacier's length. A chart of
over 300 years doesn't plot every year, so its line can miss a single year's weather. That year
still acts on the ice, and still counts in the chart's scale.

## Giving a talk
[examples/bear.valley](examples/bear.valley) is a talk, with four landmarks and three notes:

    tmp/main examples/bear.valley --from 1850 --year 2025 -o talk.svg
    tmp/main examples/bear.valley --from 1850 --year 2025 --report

`--from` takes any year from the history's first to the last one shown, which gives a still. The
earlier years still happen, so this talk opens with stones A and B already in their heap. The clock,
the charts and the report's account of the ice cover just the years shown. Stones and ridges are
reported for the whole history. If the talk opens on a ridge that's partly built, its line says how
far it had got:

    1603 to 1883: 166 stones at 4,734 m, 150 of them before 1850

A landmark is drawn as a named post, and the report says in which of the shown years it had at least
a meter of ice over it:

    Old bridge at 4,300 m: under ice 1850 to 1908; up to 93 m deep.

A note is up while the clock shows one of its years. If that would be under five seconds, the whole
time-lapse slows there, and the loop is longer. A still shows its year's note, and the report none.

## The valley file
Start from [examples/larch.valley](examples/larch.valley). Each line is one of these, or is blank,
or is a comment that begins with `#`.

| Line | Meaning |
|-|-|
| `ground DISTANCE HEIGHT` | This is a point of the profile, in meters. Give two or more, from distance 0 at the head to the foot, which is 100 m to 1,000 km away and no higher than the head. Heights are -1000 to 10000. |
| `climate YEAR SNOWFALL WARMTH` | Snowfall is in meters of ice a year (0 to 50), and warmth is the summer's °C at the foot (-50 to 50). Give two or more, in order, from the years -100000 to 100000. The climate changes evenly between them. |
| `title WORDS` | This is the picture's heading, and may be left out. |
| `rockfall FROM TO STONES` | Up to 10000 stones fall between two distances, evenly over the history. With no such line, 300 fall on the upper valley. |
| `stone YEAR DISTANCE NAME` | This is a marked stone, with its own trail and story. There are six colors, and later marked stones share them. With no such line, three are marked for you. Its trail is faint and dashed while it lies on the ground. Up to eight, with names of up to 20 characters, have their names clear of all other writing. More are accepted, but their names may overlap. |
| `landmark DISTANCE NAME` | This is a place that visitors know. Give up to 12, with names of up to 30 characters. |
| `note FROM TO WORDS` | Up to 160 characters are shown in those years of the history, both included. Give up to 20, in any order. No two may share a year. |

The valley starts bare, so allow a century or two for the glacier to grow. Each °C melts 1.6 m of
ice a year, and the air is 0.65 °C cooler for each 100 m of height. A front answers the climate
decades late, so the clearest ridges come from a warm spell followed by a long, slightly cooler one.

## How long it takes
A few centuries take about a second, but the time for a long history depends on the valley. The
200,000 years of a mild one, in test/largest.sh, took from 8 to 16 seconds on the machines that we
tried. The same years in a cold, dry valley, where nothing melts, took from three to five minutes,
even for the report. A very short, steep and snowy valley is also far slower for each year.

## What's proved, and what's only tested
What's proved holds for every valley and history. What's tested has been tried on the examples and
on generated valleys. The simulation divides the valley into 120 columns, and the time-lapse is
drawn from frames, each of which is the valley as a year begins.

Nothing is proved about reading the file, turning its meters into columns and back, or writing the
SVG and the report. The tests read the finished time-lapse with a small SVG player of their own, and
none uses a real browser.

### The ice adds up, and flows downhill
It's proved that the ice is never less than nothing thick, and that its total is exactly what fell
as snow, less what melted and what left by the foot. It's also proved that in every frame the layers
are in order between the bed and the surface, because each step of the flow clamps them there.

How much ice falls, melts and moves is only tested. The ice and its layers have to agree to 1.5%
with a slow, plain model, for 60 years in valleys with humps, hollows and a changing climate. That
the ice only goes downhill, and keeps going in a retreat, is tested over centuries in valleys that
fall all the way.

### No stone is lost, or slides back
These things are proved:
- Every stone that has fallen is on the ice, inside it or on the ground, in every frame. A stone on
  or in the ice has at least a meter of ice in its column.
- A stone only moves the way that ice flows into or out of its column. So in a year when no ice runs
  toward the head, no stone does.
- A stone on the ground keeps its place and its date unless 10 m of ice covers it. It only counts as
  deposited if the ice had it, and left it where there's under a meter. It's dated to that year.

Where the stones go is only tested. All but 3 of 60 have to agree with the slow model to about 3%,
and they have to keep going downhill in a retreat. It's also only tested that a stone is drawn
within 5 pixels of the ice, a mound or the ground, even between frames. So is that a trail starts
where the ice first carried its stone, and follows its real path whatever years are shown.

### A ridge's label tells the truth
These things are proved of each ridge that's found in the last year shown:
- It has at least `--ridge-stones` stones, in a heap under three columns wide, and its middle is in
  that heap. No stone counts in two ridges.
- Its count is exactly the heap's stones that were deposited in its years. Some came in its first
  year, and some in its last.
- It's one whole visit of the ice. An edge of the ice was near the heap at every new year between
  its first stone and its last, and the heap's other stones came before the ice arrived or after it
  went away. Where the edges were, and that near means three columns, are only tested.
- Its label counts exactly its own stones that were left before the frame's year, and is up in just
  the frames where that's at least `--ridge-stones`. The count never falls, and is never more than
  the stones that lie there. It reaches the ridge's total in the first frame after the last stone.

It isn't proved that any ridge is found, or that the front paused at one. Tests check that the
ridges are just the visits with enough stones and a pause, and compare their dates, counts and
middles with a plain model's. They check that a settled front leaves a ridge, and that piles three
or more columns apart are separate ridges if the ground between is nearly bare. The label's words,
and the report's count of the stones before `--from`, are only tested too.

### A talk shows the same glacier
It's proved that `--from` skips no year of the simulation, and that landmarks and notes don't change
how it starts. It's also proved that a landmark's years under ice are exactly the shown years that
began with at least a meter of ice in its column, even those that have no frame.

It's only tested that each frame has the ice and the stones that were simulated for its year,
whatever `--from`, the landmarks and the notes are, and that a late start opens on the earlier
layers and trails. A landmark's greatest depth is only tested, and so is that each note is up in
just its years, and for five seconds.

### Visitors can see it and read it
All of this is only tested. The player checks that the ice, the layers, the stones and their mounds
are drawn where they should be, and that the writing can be read:
- The title fits, and the captions and the charts' scales are right.
- A ridge's label keeps one place. Both its wordings are in the scene, on plain rock and clear of
  the other labels.
- Landmarks' names are in the scene, and notes are in it or below it. They're clear of each other,
  the labels and the key.
- In every frame, eight marked stones' names are in the scene, joined to their stones and clear of
  all other writing. A name stays put while its stone does.

The writing is measured by Helvetica's widths, and letters beyond ASCII are given room by a guess.

### Mistakes are caught
It's only tested that a bad file is refused with its line, and that `-o` refuses the valley file. As
the program runs, it checks that a layer's height is a number. It also checks any arithmetic, index
or `require` that the compiler couldn't prove safe.

## Changing the program
[SPEC.md](SPEC.md) is the owner's brief, and [NOTES.md](NOTES.md) has the rules. A change has to
pass `stet prove --thorough` and `stet test --thorough --scripts`.

In src/, valley_file.stet reads the ranger's file, and glacier.stet simulates it. chronicle.stet
runs the history and keeps a record, from which report.stet writes the text and picture.stet the
SVG. The picture is laid out once, in `lay_out`, and then each part is drawn by its own module.

Each module's tests are beside it. They share the valleys in samples.tests. The picture's tests play
it by playback.tests, find things in it by page.tests, and set it beside the record by
viewing.tests.
