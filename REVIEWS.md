# Reviews

## 2027-01-09, of ce30595
Tried: 600 random valleys with humps, hollows, landmarks, notes and `--from`, reading each frame's
clock, notes and labels back from the SVG; the same valleys with 300 marked stones, to check the
report's ridges against the stones' own dates; about 250 valleys with a basin; stills and paused
frames in Chromium; odd text, numbers and options; a file cut short or doubled; `-o` through a link;
a full disk; 50,000 stones; and 200,000 years. Nothing panicked, and no count or date was wrong.
Below, `/` separates a valley file's lines.

### Bugs, worst first
1. **A ridge's label can't be read beside a basin.**

       ground 0 2600
       ground 1750 2338
       ground 2000 2100
       ground 2250 2262
       ground 4000 2000
       climate 1000 3 5.0
       climate 1400 3 5.0
       climate 1410 3 5.1
       climate 1700 3 5.1
       climate 1710 3 5.2
       climate 2000 3 5.2

   Draw the time-lapse, and pause it at 31.5 s, in 1700. The label of the ridge at 2,400 m should be
   legible, since a visitor is meant to watch it count. It's drawn across the basin, in cream letters
   on white ice. "since", the start of "1513" and the whole count can't be made out. With `--still`,
   "1513 to 1724" and "ridge of 67 stones" lie over ice, stones and mountains.

2. **A chart can leave out a year's weather.** In examples/bear.valley, put `climate 1815 2.5 7 /
   climate 1816 2.5 4 / climate 1817 2.5 7` before the line for 1850, and draw it with `--still`. The
   warmth's line should dip to 4.0 in 1816, since that's what the ranger gave, and the front advances
   because of it. The scale reads 4.0 to 11.5, but the line is level at 7.0 from 1400 to 1850, and is
   never lower. The same cold summer in 1815 or 1817 is drawn.

3. **A long, cold, dry history takes minutes.** `ground 0 2000 / ground 100000 0 /
   climate -100000 0.03 -20 / climate 100000 0.03 -20` is like an Antarctic valley. README.md gives a
   real valley's 200,000 years about a quarter of a minute. `--report` takes 141 s, and `--still`
   159 s. `--report --from 99999` goes through the same years, and takes 19 s.

### For the owner to decide
All but the last two follow NOTES.md.
- **A steady retreat can be captioned as a pause throughout.** With `ground 0 3500 / ground 30000 900 /
  climate 0 2 12 / climate 1500 2 12 / climate 2000 2 15` and `--from 1600`, the front melts back
  5.9 km at about 15 m a year. All 81 frames say "The front has paused", above a chart that falls
  all the way. A pause is measured in columns, so in this valley it's anything under 25 m a year.
  This could hurt most, since the retreat is the lesson.
- **The farthest heap can have no label.** In examples/larch.valley, replace the line for 2,800 m by
  `ground 2750 2194 / ground 2900 2059 / ground 3050 2163`. The front stays within a column from 1712
  to 1726, and drops 24 stones there in 1726, just too late to overlap that pause. They're no ridge,
  even with `--ridge-stones 1`. A short advance can also carry off a whole ridge and drop it unlabeled:
  on Bear's ground, `climate -10000 2.5 7 / climate -6210 2.5 7 / climate -6200 2.5 4 /
  climate -6190 2.5 7 / climate 2000 2.5 7` leaves over 90 stones at 5,140 m that way.
- **One cold summer takes two centuries off a ridge's dates.** In bug 2's valley, Bear's great ridge
  is "1827 to 1877" in place of "1603 to 1883". The time-lapse shows its heap grow to 136 stones by
  1815 with no label.
- **A talk can open with a count in the report and no label,** which is NOTES.md's open question.
  Bear with `--from 1990 --year 2025` reports "3 of them before 1990". That ridge grows from 1975 to
  2003, and has no label until 1999.
- **Labels shrink with no limit.** With 14 ridges, a count's letters are 6 px, even in a still.
- **A landmark's sign can cover a marked stone's name** near the head, where there's little sky.

## 2027-01-09, of 229d07d
The code is as in the review above, so this one looked elsewhere. Tried: marked stones' trails, names
and colors; time-lapses paused between frames, in Chromium; the captions' speeds and directions year
by year, the snow's total and the stories' dates, in 300 random valleys; 490 steady climates, for a
settled front with no ridge; a climate line for every year; a cliff, a cirque and a high hump; many
rockfall lines; 10,000 stones over 12,000 years; joined emoji and Persian; CRLF; and `-o` to a pipe,
to a hard link, and in a run that's killed. Nothing panicked, and only what's below looked wrong.
"Bear's ground" is the six `ground` lines of examples/bear.valley.

### Bugs, worst first
1. **In a long history, a marked stone's trail starts far from where it fell, or is missing.** On
   Bear's ground, give `climate 0 2.5 7 / climate 1850 2.5 7 / climate 2025 2.5 8 /
   stone 1801 640 Ruby`, and draw it with or without `--still`. The trail should start at 640 m, since
   NOTES.md says that it "goes back to where the ice first carried it". It starts at 2,075 m, deep in
   the ice, so it leaves out the burial and over a third of the journey. With `--from 1850` it starts
   at 640 m. With `climate -10000 2.5 7 / climate 2000 2.5 8 / stone 1610 600 Ruby /
   stone 1850 600 Jade`, the report has each stone carried about 3 km, but neither has any trail.
   With `--from 2000` both do.

2. **A fourth marked stone's name hides the first's.** Add `stone 1550 600 Pearl` to the end of
   examples/larch.valley, and draw it with `--still`. Both names at the ridge at 3,800 m should be
   legible, since a name is how a visitor tells which stone a story is about, and the sky there is
   empty. "Pearl" is printed over "Ruby", of which only the letters' tops show.

3. **A seventh marked stone has the first's color.** Add `stone 1570 600 Pearl / stone 1580 600 Opal /
   stone 1590 600 Onyx / stone 1600 600 Topaz` to the end of examples/larch.valley. README.md gives
   each marked stone "its own color", and sets no limit on how many there are. Topaz and Ruby, and
   their trails, are both #d81e3f.

### For the owner to decide
Both follow NOTES.md.
- **Between frames, stones fly through the air and sink into the rock.** Pause the time-lapse of bug
  1's first valley at 41.75 s. Ruby and several plain stones are in the air above the ice, and another
  is inside the bedrock. Ruby's trail keeps that line through the air, even in a still. Things "glide
  in straight lines between frames", which are 50 years apart here. But the spec has every stone on
  the ice, inside it or on the ground, and that's only so at the frames. It could hurt, since it's
  what a visitor is told to watch.
- **Repeated rockfall lines make ridges out of a steady retreat.** On Bear's ground, with
  `climate 1000 2.5 7 / climate 1400 2.5 8.3`, the front melts back 3 to 5 m a year from 1220 on.
  `rockfall 200 2200 300` gives one ridge, at the farthest advance. The same 300 stones as ten lines
  of `rockfall 200 2200 30` give two more "where the front paused": 40 stones at 3,671 m, and 51 at
  3,453 m. Those lines drop their stones ten at a time, and anything under 6.7 m a year is a pause.
