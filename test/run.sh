#!/bin/sh
# Runs the built program, $PROGRAM, in an empty folder.
set -eu

"$PROGRAM" 7x60 24x35 30x20 --symmetry 6 --out tray.svg 2> report
grep -qx '61 cells, all within 1% of their areas' report
[ "$(grep -c 'id="cookie-' tray.svg)" = 61 ]

# Another run, however its work is shared among the cores, draws the same picture.
"$PROGRAM" 7x60 24x35 30x20 --symmetry 6 2> /dev/null | cmp - tray.svg

"$PROGRAM" --help | grep -q usage
