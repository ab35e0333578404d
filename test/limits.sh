#!/bin/sh
# Orders that are exactly at a limit are drawn in full. slow/largest.sh has the most cookies.
set -eu

"$PROGRAM" 7x60 --rings 100 --rounds 1000 --out tray.svg > printed 2> report
grep -qx '7 cells, all within 1% of their areas' report
[ ! -s printed ]
[ "$(grep -c 'class="ring"' tray.svg)" = 700 ]

"$PROGRAM" 3000x30 2000x20 --rings 100 --out tray.svg 2> report
grep -qx '5,000 cells, all within 1% of their areas' report
[ "$(grep -c 'class="ring"' tray.svg)" = 500000 ]
