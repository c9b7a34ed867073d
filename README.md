# The Glacier's Conveyor Belt

A retreating glacier doesn't slide back uphill. Its ice keeps flowing down, and the front just melts
faster than the ice arrives. This command shows that. From a valley's side profile and a history of
snowfall and warmth, it makes an SVG time-lapse, in which yearly layers bend inside the ice, and
stones are buried, carried, uncovered and left in dated ridges where the front paused.

## Running it
Build it with `stet build`, which writes tmp/main. Then:

    tmp/main examples/larch.valley -o larch.svg                        # the time-lapse
    tmp/main examples/larch.valley --still --year 1750 -o poster.svg   # one year, for printing
    tmp/main examples/larch.valley --report                            # the story, as text

Open the time-lapse in a web browser, where it loops every 50 seconds. A viewer that can't animate
shows its last year. `--year` stops the history early, and `--ridge-stones` sets how many stones
make a ridge (15 by default). Without `-o` the output is printed, and `-` reads the valley from
standard input. The exit code is 2 for bad input, and 3 if the output can't be written.

## The valley file
Start from [examples/larch.valley](examples/larch.valley). Each line is one of these, or is blank,
or is a comment that begins with `#`.

| Line | Meaning |
|-|-|
| `ground DISTANCE HEIGHT` | A point of the profile, in meters. Give two or more, from distance 0 at the head to the foot, which is 100 m to 1,000 km away and no higher than the head. Heights are -1000 to 10000. |
| `climate YEAR SNOWFALL WARMTH` | Snowfall in meters of ice a year (0 to 50), and the summer's °C at the foot (-50 to 50). Give two or more, in order, from the years -100000 to 100000. The climate changes evenly between them. |
| `title WORDS` | Optional. |
| `rockfall FROM TO STONES` | Up to 10000 stones fall between two distances, evenly over the history. With no such line, 300 fall on the upper valley. |
| `stone YEAR DISTANCE NAME` | A marked stone, with its own color, trail and story. With no such line, three are marked for you. |

The valley starts bare, so allow a century or two for the glacier to grow. Each °C melts 1.6 m of
ice a year, and the air is 0.65 °C cooler for each 100 m of height. A front answers the climate
decades late, so the clearest ridges come from a warm spell followed by a long, slightly cooler one.
This is a model for teaching, and not for forecasts.

The example takes under a second, and makes a file of 5 MB. A real valley's 200,000 years take about
a quarter of a minute, and a very short, steep and snowy one is far slower for each year.

## What's proved, and what's tested
Proved, for every valley and history:
- The ice is never less than nothing thick, and its total is exactly what fell as snow, less what
  melted and what left by the foot. Flowing adds nothing to the snow or the melt.
- From its year on, each stone is on the ice, inside it or on the ground, and in the first two cases
  there is ice where it is.
- A step makes a stone a deposit only if the stone was being carried, and is now where the ice is
  under a meter thick. It leaves a stone on the ground as it is, or takes it into the ice there.
- Each ridge that's found has at least the required number of deposited stones. Its count is exactly
  the deposited stones that lie there, and its years are the earliest and the latest of theirs.

Only tested:
- How much ice falls, melts and moves, which is compared with a slow, plain model.
- That the example's stones keep going downhill while its front retreats.
- That the layers stay in order inside the ice, and that a buried stone stays in its year's layer.
- That ridges are found at all, and are where the front stood.
- Reading the file, and all of the report and the picture, including the text of the ridges' labels.

Arithmetic and indexes that the compiler couldn't prove safe are checked as the program runs.
