# Notes

## Rules that must always hold
1. Ice is never less than nothing thick, and its amount changes only by snow, by melting, or by
   leaving at the valley's foot.
2. Every stone that has fallen is on the ice, inside it or on the ground. None is lost, and none is
   left hanging where the ice has gone. Whenever the time-lapse is stopped, each one's center is
   within 5 pixels of the ice, a mound or the ground's surface, as those are then drawn.
3. A retreating glacier doesn't slide back: its ice and its stones keep going downhill.
4. The layers never cross, and they stay inside the ice.
5. A ridge is labeled only where the ice paused and really left that many stones in those years. At
   every new year between its first stone and its last, the ice ended within three columns of its
   heap. No stone counts in two ridges.
6. A label's count never falls, and ends at the report's count for that ridge.
7. Starting later, landmarks and notes never change what happens to the ice or stones in any year.
8. A landmark is reported under ice in exactly the shown years when it was.

## Other rules
These are the ones that neither SPEC.md nor README.md gives.

### The ice and the stones
- The valley has an even width. Detail in the profile that's finer than a column is lost.
- Ice flows down its own surface, so it can climb out of a hollow, or run toward the head from a hump.
- An advance picks up the ridges that it covers, and doesn't push them. So where a front creeps
  forward, a ridge's label can be gone for a decade or two.
- A stone whose ice leaves the valley stays on the ground at the foot, and is in no ridge.
- The front is the end of the lowest ice. An edge is anywhere that ice meets bare ground, so the
  valley's two ends are none.

### Ridges
- A heap is up to 3 whole columns, and holds three times as many stones as the 3 columns on either
  side do on average. Another heap in those columns isn't counted against it, but two within 3
  columns are one heap.
- Two of a heap's stones are of different visits if, at any new year between their arrivals, no edge
  of the ice was within 3 columns of the heap's stones. A ridge's count, dates and middle are those
  of its own visit's stones.
- A visit leaves a ridge only if an edge paused within a column of its stones, and the pause overlaps
  their years. Otherwise they're drawn, but have no label and aren't in the report. If the glacier
  breaks in two, that edge needn't be the front.
- A pause is 10 years in a row in which the edge moves less than a column. Separate stays aren't
  added up.
- A ridge may gather in any time, and one of a single year reads "581 to 581".
- Only the ridges that are there in the last year are labeled. A growing label doesn't count the
  stones that the ice will take back, nor another visit's. A count of one reads "1 stone so far".
- A talk that opens before a ridge has `--ridge-stones` stones has no label there yet, though the
  report gives that smaller count.
- A label keeps one place, which is the same in a still. It's under the lowest ground that it spans,
  and out of the way of the other labels' leaders.

### Frames and layers
- Over 100 years shown have a frame every 2, 5, 10 or more years, and the ice changes evenly between
  frames. A note's first shown year and the year after its last have frames as well.
- Over 500 years shown have a layer only every few years, and the key says so.
- The newest 60 layers are drawn as lines, and all of them as bands of ten. Ice from over 1,000
  layers before `--from` has the wider bands that it would have without it, and the key says so.

### Stones in the picture
- Stones and their mounds are drawn far larger than life, and don't affect the ice. In every frame a
  mound and its stones are inside the scene, and no taller than a fifteenth of it. A fuller one is
  wider, and a little taller. A stone at either very end of the valley is centered there.
- Between frames, a plain stone crosses the page at an even pace, and rises and falls with the ice. A
  marked one goes evenly along its trail, but leaves it where the ice isn't then drawn.
- A trail is shown from its stone's first frame, and in each frame it ends at the stone.
- A marked stone's name keeps clear even of a label or a note that isn't up yet. It's above its stone
  if there's room, and otherwise in a free place nearby, which can be below.
- A name stays where it is until its stone has moved a pixel, so a passing stone's name gives way.
  Names glide between frames, and can cross as they do.
- The first 16 marked stones' names are kept apart, and any others may overlap. If one of the 16 finds
  no room, all the names are set smaller, down to 40%.

### Landmarks and notes
- A landmark on the boundary of two columns is in the one farther from the head, and one at the foot
  is in the last.
- A landmark's name is in the free place nearest to the sky over its post, and a line joins the two.
- The length of a landmark's name or a note is in Unicode code points, with one space between words.
- The rest on the last year counts toward a note's five seconds. Only a note's own years are slowed.
- A note is in the rock if it fits where nothing else is drawn in any year shown. Otherwise it's
  between the scene and the charts, and the page is taller. Its letters are always 18 px.

### Captions, charts and the report
- The front's speed in the caption is a mean over 4 years each way, but is within a factor of 3 of
  that year's own move.
- The arrow of the flowing ice's caption is ◄ when the fastest ice runs toward the head, and ►
  otherwise.
- The snowfall's and the warmth's scales have 1 to 3 decimals: the fewest at which unequal ends read
  differently, and neither reads as zero unless it is. If none will do they have 3, and never -0.000.
- The chart of the glacier's length is level if its ends read the same, in whole meters.
- The report's heading gives the years shown, and each row of its ice account is rounded alone.
- The report lists ridges from the foot up, and those of one heap from the oldest on. It lists
  landmarks from the head down, with ties in file order.
