#!/bin/sh
# Bakes 10,000 cookies with four toppings, and measures the cells again from the SVG's own numbers.
set -eu

"$PROGRAM" 1000x50 3000x30 6000x20 --tray star:5:900 --symmetry 5 --guides \
  --toppings vanilla,lemon,chocolate,blueberry --out tray.svg 2> report
printf '10,000 cells, all within 1%% of their areas\nno neighbors have the same topping\n' | diff - report

awk -F '"' '
  function fail(why) { print why; failed = 1 }

  function read_corners(path) {
    gsub(/[MZ]/, "", path)
    count = split(path, corner, "L")
    corner[count + 1] = corner[1]
  }

  function area(    i, p, q, twice) {
    for (i = 1; i <= count; i++) {
      split(corner[i], p, " ")
      split(corner[i + 1], q, " ")
      twice += p[1] * q[2] - p[2] * q[1]
    }
    return twice / 2
  }

  $2 == "tray" { read_corners($4); tray = area() }
  $2 ~ /^cookie-/ { topping[substr($2, 8)] = $4; cookies++ }

  $2 ~ /^cell-/ {
    cell = substr($2, 6) + 0
    read_corners($4)
    total += area()
    cells++

    # Rounding the numbers can move an area by a tenth of the tolerance more.
    diameter = cell <= 1000 ? 50 : cell <= 4000 ? 30 : 20
    ratio = area() / tray / (diameter ^ 2 / (1000 * 50 ^ 2 + 3000 * 30 ^ 2 + 6000 * 20 ^ 2))
    if (ratio < 0.989 || ratio > 1.011) fail("cell " cell " has " ratio " of its share")

    for (i = 1; i <= count; i++) {
      if (corner[i] == corner[i + 1]) continue
      owner[corner[i], corner[i + 1]] = cell
      if (!((corner[i + 1], corner[i]) in owner)) continue
      other = owner[corner[i + 1], corner[i]]
      shared++
      if (topping[other] == topping[cell]) fail("cells " other " and " cell " match")
    }
  }

  END {
    if (cookies != 10000 || cells != 10000) fail(cookies " cookies in " cells " cells")
    if (total < 0.9999 * tray || total > 1.0001 * tray) fail("the cells cover " total / tray " of the tray")
    if (shared < 29000) fail("only " shared " edges are shared")
    exit failed
  }
' tray.svg
