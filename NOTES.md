# Notes

## Open questions
- **What is a cookie's size?** The spec gives sizes, and also says that cells cover the tray. A size
  is read as the diameter of the dough, and only the ratios count: a cookie twice as wide is assigned
  four times the area, and all of them swell or shrink together to fill the tray.
- **What if the counts or the tray don't have the symmetry?** The order is refused. The other choice
  was to add or drop cookies, or to bend the symmetry, without being asked.
- **Are toppings part of the symmetry?** Only where they can be. A cookie may touch its own turned
  copy, and then keeping neighbors different comes first.

## Rules that must always hold
1. Before rounding, the cells cover the whole tray, and no two overlap.
2. Every cookie that I ordered gets exactly one cell, in one piece, and there are no others.
3. Turning the tray by one step of its symmetry puts each cell on a cell of the same cookie size.
4. Every cell that misses its share of the area by more than the tolerance is listed, and no other.
5. Two cells that share an edge have different toppings, or else I'm told. Touching at a corner
   doesn't count, and a match is called unavoidable only if it is.
6. A rounded cookie and its rings stay inside their own cell.
7. The same command always draws the same picture.
