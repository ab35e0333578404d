#!/bin/sh
# Large orders get a single start unless it has misses. They still spread around any kind of label.
set -eu

for label in circle:110 rectangle:200x1 circle:0.2; do
  "$PROGRAM" 1000x50 2000x30 --label "$label" --label-at 140,160 --out tray.svg 2> report
  grep -qx '3,000 cells, all within 1% of their areas' report
  [ "$(grep -c 'id="cookie-' tray.svg)" = 3000 ]
  [ "$(grep -c 'id="label"' tray.svg)" = 1 ]
done

"$PROGRAM" 1000x50 2000x30 --label circle:0.2 --label-at 140,160 2> /dev/null | cmp - tray.svg

# No arrangement meets this tolerance. The further tries around a label still have to stop soon.
for cookies in 5x30 '1x100 30x1' 200x30; do
  timeout 30 "$PROGRAM" $cookies --label oval:200x20 --tolerance 1e-15 --out tray.svg 2> report
  grep -q 'from their areas:$' report
done
