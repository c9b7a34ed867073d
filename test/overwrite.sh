#!/bin/sh
# However the valley and --out come to be one file, the built program, $PROGRAM, leaves it alone.
set -eu
printf '%s\n' 'ground 0 900' 'ground 1200 600' 'climate 1900 2 2' 'climate 1910 2 2' > original
cp original valley
ln -s valley link
ln valley twin

for input in valley link twin /dev/stdin -; do
  for output in valley ./valley link twin; do
    code=0
    "$PROGRAM" "$input" -o "$output" < valley 2> error || code=$?
    cmp original "$output"
    [ "$code" = 2 ]
    grep -qxF 'glacier: --out is the valley file itself' error
  done
done

# Another file is replaced, even one with the same words. A pipe is no file at all.
cp original other
"$PROGRAM" - -o other < valley
grep -qF '</svg>' other
cat original | "$PROGRAM" - -o other --report
grep -qF 'Marked stones' other
