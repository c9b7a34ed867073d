#!/bin/sh
# Runs the built program, $PROGRAM, on the example valleys, as README.md does.
set -eu
example="$(dirname "$0")/../examples/larch.valley"

"$PROGRAM" "$example" -o larch.svg
"$PROGRAM" "$example" --still --year 1750 -o poster.svg
"$PROGRAM" "$example" --report > report.txt
"$PROGRAM" "$(dirname "$0")/../examples/bear.valley" --from 1850 --year 2025 -o talk.svg
"$PROGRAM" --help | grep -q usage

# The same file always gives the same picture.
"$PROGRAM" - < "$example" | cmp - larch.svg

grep -qF 'Larch Valley, 1500 to 2000' report.txt
grep -qF '1778 to 1838: 40 stones' report.txt
grep -qF '>1778 to 1838<' larch.svg
grep -qF '>ridge of 150 stones so far<' talk.svg
[ "$(grep -c "class='ridge'" larch.svg)" = 3 ]
[ "$(grep -c "class='ridge'" poster.svg)" = 1 ]
[ "$(grep -c "class='post'" talk.svg)" = 4 ]

# A browser shows nothing of a file that isn't well-formed XML.
python3 -c 'import sys, xml.dom.minidom as dom; [dom.parse(name) for name in sys.argv[1:]]' larch.svg poster.svg talk.svg
