# Notes

## Open questions
- Should the seventh and eighth marked stones have colors of their own? Eight names are kept apart,
  but there are six colors, so those two share the first two's.

## Rules that must always hold
1. Ice is never less than nothing thick.
2. The amount of ice changes only by snow, by melting, or by leaving at the valley's foot.
3. Every stone that has fallen is on the ice, inside it or on the ground. None is lost, and none is
   left hanging where the ice has gone.
4. A ridge is labeled only where the ice paused and really left that many stones in those years, and
   no stone counts in two ridges.
5. A retreating glacier doesn't slide back: its ice and its stones keep going downhill.
6. The layers never cross, and they stay inside the ice.
7. At every new year between a ridge's first stone and its last, the ice ended within three columns
   of its heap.
8. Starting later, landmarks and notes never change what happens to the ice or stones in any year.
9. A landmark is reported under ice in exactly the shown years when it was.
10. A label's count never falls, and ends at the report's count for that ridge.
11. Labeling a ridge early changes nothing of the ice, the stones, or its final dates, count and place.
12. Whenever the time-lapse is stopped, every stone is on the ice, inside it or on the ground: its
    center is within 5 pixels of the ice, a mound or the ground's surface, as those are then drawn.

## Other rules
- The valley has an even width, and is simulated as 120 columns. Finer detail in the profile is lost.
- Ice flows down its own surface, so it can climb out of a hollow, or run toward the head from a hump.
- Ice under 1 m thick drops its stones. Ice of 10 m picks up the stones under it, so an advance wipes
  out the ridges that it covers.
- A front that creeps forward picks its stones up too, and doesn't push them. So a ridge's label can
  be gone for a decade or two.
- A stone whose ice leaves the valley stays on the ground at the foot, and is in no ridge.
- Only the ridges that are there in the last year are labeled, each from the first frame in which it
  has `--ridge-stones` stones. A talk that opens sooner has no label there yet, though the report
  gives that smaller count.
- Until its last stone has come, a label reads "since" its first year, and counts its own stones that
  were left before the year on the clock. Those that the ice will take back aren't its own, nor are
  another visit's. A count of one reads "1 stone so far".
- A label keeps one place, with room for both wordings. It has the same place in a still. It's on
  plain rock: under the lowest ground that it spans, and out of the way of the other labels' leaders.
- With `--from`, a ridge's line in the report says how many of its stones were left before that
  year, if that's some but not all.
- A heap is up to 3 whole columns, and holds three times as many stones as the 3 columns on either
  side do on average. Another heap in those columns isn't counted against it, but two within 3
  columns are one heap.
- Two of a heap's stones are of different visits if, at any new year between their arrivals, no edge
  of the ice was within 3 columns of the heap's stones. An edge is where ice meets bare ground, so
  the valley's two ends are none.
- Each visit is judged alone, and a ridge's count, dates and middle are those of its visit's stones.
  Ridges are listed from the foot up, and those of one heap from the oldest on.
- A ridge may gather in any time, and one of a single year reads "581 to 581".
- A stone that fell on bare ground is no part of a ridge, unless the ice later carried it.
- A visit leaves a ridge only if the front paused within a column of its stones, and the pause
  overlaps their years. Otherwise they're drawn, but have no label and aren't in the report.
- A pause is 10 years in a row in which the front moves less than a column. Separate stays aren't
  added up.
- The front is the end of the lowest ice. If the glacier breaks in two, another edge of the ice that
  stands still can leave a ridge too.
- The caption says that the front has paused when it would take over 10 years to cross a column, and
  its speed is under 3 m a year. That speed is a mean over 4 years each way, but is within a factor
  of 3 of that year's own move.
- The arrow of the flowing ice's caption is ◄ when the fastest ice runs toward the head, and ►
  otherwise.
- Over 100 years shown have a frame every 2, 5, 10 or more years, and the ice changes evenly between
  frames. Over 500 have a layer every few years too, and the key says so. A note's first shown year
  and the year after its last have frames as well.
- Between frames, a plain stone crosses the page at an even pace, and rises and falls with the ice. A
  marked one goes evenly along its trail, but leaves it where the ice isn't then drawn.
- The newest 60 layers are drawn as lines, and all of them as bands of ten. Ice from over 1,000
  layers before `--from` has the wider bands that it would have without it, and the key says so.
- With `--from`, the report's heading, its ice account and its landmarks are of the years shown, and
  its stones and ridges are of the whole history. Each row of the account is rounded alone.
- A marked stone's trail starts where the ice first carried it and follows its real path, however
  many years are shown, and even before `--from`. It's shown from the stone's first frame, and in each
  frame it ends at the stone. It's faint and dashed in those in which the stone is on the ground.
- Stones and their mounds are drawn far larger than life, and don't affect the ice. In every frame a
  mound and its stones are inside the scene, and no taller than a fifteenth of it. A fuller one is
  wider, and a little taller. A stone at either very end of the valley is centered there.
- In a still and in every frame, a marked stone's name is inside the scene and joined to its stone by
  a line. It's clear of the other stones' names, the landmarks' names, the key, and every label and
  note, even one that isn't up yet. It's above its stone if there's room, and otherwise in a free
  place nearby, which can be below.
- A name stays where it is until its stone has moved a pixel, so a passing stone's name gives way.
  Names glide between frames, and can cross as they do.
- The first 16 marked stones' names are kept apart, and any others may overlap. If one of the 16 finds
  no room, all the names are set smaller, down to 40%.
- The snowfall's and the warmth's scales have 1 to 3 decimals: the fewest at which unequal ends read
  differently, and neither reads as zero unless it is. If none will do they have 3, and never -0.000.
- The chart of the glacier's length is level if its ends read the same, in whole meters.
- A landmark is under ice in a year if its column has at least a meter as that year begins. A
  boundary belongs to the column farther from the head, and the foot to the last. Landmarks are
  reported from the head down, with ties in file order.
- A landmark's name is inside the scene, and clear of the other landmarks' names, the ridges' labels
  and the key. It's in the free place nearest to the sky over its post, and a line joins the two.
- The length of a landmark's name or a note is in Unicode code points, with one space between words.
- A note is up just while the clock shows one of its years, and for at least five seconds. The rest
  on the last year counts. Only its own years are slowed, and the others keep their pace.
- A note is in the rock if it fits where nothing else is drawn in any year shown. Otherwise it's
  between the scene and the charts, and the page is taller. Its letters are always 18 px.
- `--out` may not name the valley file, even if that comes by `<`.
