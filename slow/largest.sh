#!/bin/sh
# Draws the most cookies with the most rings, which takes over a minute. Run it after `stet build`.
set -eu

folder=$(mktemp -d)
trap 'rm -r "$folder"' EXIT

"${PROGRAM:-tmp/main}" 60000x30 40000x20 --rings 5 --out "$folder/tray.svg" 2> "$folder/report"
grep -qx '100,000 cells, all within 1% of their areas' "$folder/report"
[ "$(grep -c 'id="cookie-' "$folder/tray.svg")" = 100000 ]
[ "$(grep -c 'class="ring"' "$folder/tray.svg")" = 500000 ]
