#!/bin/sh
# In a large order, the only matches are between cookies that name one topping, whether it's on the
# list or off it, and they're known to be unavoidable.
set -eu

others=vanilla,lemon,pistachio,blueberry
for list in "$others,chocolate" "$others"; do
  "$PROGRAM" 1000x50:chocolate 2000x30 --toppings "$list" --out tray.svg 2> report
  grep -q 'which is unavoidable:$' report
  awk '$1 == "cells" && $4 > 1000 { exit 1 }' report
  [ "$(grep -m 1000 'id="cookie-' tray.svg | grep -c 'class="chocolate"')" = 1000 ]
done

[ "$(grep -c 'class="chocolate"' tray.svg)" = 1000 ]
