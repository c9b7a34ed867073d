#!/bin/sh
# Runs the built program, $PROGRAM, on the example valley.
set -eu
example="$(dirname "$0")/../examples/larch.valley"

"$PROGRAM" "$example" --report | grep -qF 'Larch Valley, 1500 to 2000'
"$PROGRAM" --help | grep -q usage
