#!/bin/sh
# Runs the built program, $PROGRAM, on the largest talks.
set -eu

draw() {
  from=$1
  shift
  printf '%s\n' "$@" | "$PROGRAM" - --from "$from" -o out.svg
  python3 -c 'import xml.dom.minidom as dom; dom.parse("out.svg")'
}

# A late start, after a long history in which no ice melts.
draw 19900 'ground 0 100' 'ground 1000000 0' 'climate 0 0.02 -9' 'climate 20000 0.02 -9'

# The longest history's last years, with the most landmarks and notes, at their longest.
talk=$(
  for at in $(seq 12); do printf 'landmark 30000 <&%028d\n' "$at"; done
  for at in $(seq 99981 100000); do printf 'note %d %d <&%0158d\n' "$at" "$at" "$at"; done
)
draw 99000 'ground 0 3500' 'ground 30000 900' 'climate -100000 2 12' 'climate 100000 2 15' "$talk"
