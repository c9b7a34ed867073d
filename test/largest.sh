#!/bin/sh
# Runs the built program, $PROGRAM, at the ends of the ranges that a valley file allows.
set -eu

draw() {
  printf '%s\n' "$@" | "$PROGRAM" - -o out.svg
  tail -n 1 out.svg | grep -qF '</svg>'
}

# The longest history.
draw 'ground 0 3500' 'ground 30000 900' 'climate -100000 2 12' 'climate 100000 2 15'

# The longest valley, with the most snow and the most stones in a rockfall.
draw 'ground 0 10000' 'ground 1000000 -1000' 'climate 0 50 -50' 'climate 500 50 50' 'rockfall 0 1000000 10000'

# The steepest valley, and the deepest hollow.
draw 'ground 0 10000' 'ground 100 -1000' 'climate 0 50 -50' 'climate 100 50 -50'
draw 'ground 0 10000' 'ground 50 -1000' 'ground 100 10000' 'climate 0 50 -50' 'climate 60 50 -50'

# Far more marked stones than have room for their names, all carried to one ridge.
marked=$(for at in $(seq 1000); do printf 'stone %d 600 Stone number %07d\n' "$at" "$at"; done)
draw 'ground 0 3200' 'ground 8000 1800' 'climate 0 2.5 7' 'climate 1000 2.5 7' "$marked"
