#!/bin/sh
# These orders keep their pictures and reports, apart from the lines for misshapen cookies. The
# checksums come from a build that had no such lines. None has both a label and a miss.
set -eu

check() {
  expected=$1
  shift
  "$PROGRAM" "$@" --out tray.svg 2> report
  found=$(grep -v '^cell ' report | cat - tray.svg | cksum)
  [ "${found% *}" = "$expected" ] || { echo "this has changed: $*"; exit 1; }
}

check 105158634 2x60 1x10 -s 2
check 1887138392 3x40 -t 'outline:0,0 1,0 1,2 3,2 3,0 4,0 4,5 3,5 3,3 1,3 1,5 0,5'
check 1816402635 1x30 3x60 -t rectangle:300x100 --label oval:140x46
check 3083098327 5x30 -t rectangle:240x160 --label rectangle:200x20 --seed 2
check 3462483860 6x30 -s 3 -t 'outline:104.6,100.1 15.4,100.1 2.9,78.5 47.5,1.3 72.5,1.3 117.1,78.5'
check 1641024112 6x30 -s 3 -t 'outline:50,86.6 100,0 0,0'
