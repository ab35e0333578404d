# Notes

## Open questions
None.

## Rules that must always hold
1. Before rounding, the cells cover the whole tray apart from any label. No two overlap, and none is
   on the label or goes all the way around it.
2. Every cookie that was ordered gets exactly one cell, in one piece, and there are no others.
3. Turning the tray by one step of its symmetry puts each cell on a cell of the same cookie size.
4. Every part of a rounded cookie, including its rings, stays inside its own cell, and so off the label.
5. Every cell that misses its share of the area by more than the tolerance is listed, and no other.
6. Two cells that share an edge have different toppings, or else they're listed as a match. Matches are
   called unavoidable only if no choice from `--toppings`, for the sizes that name none, has fewer.
7. The report names every thin cell, and every cookie whose icing is in pieces, however small or close
   together those are. It says so of no other.
8. A cookie whose size names a topping has that topping. Every other cookie has one from `--toppings`.
9. Naming a topping never moves a cell, or changes the cells' numbers or their misses.
10. Only a typed outline's shape decides whether it has its symmetry, and not where its corners were
    typed. The same corners get the same verdict from any start and in either direction.
11. An order is refused as too large if it's beyond one of these limits, and only then: 100,000 cookies,
    `--rings` 100, 500,000 rings in the picture, and `--rounds` 1000. That comes before any baking, with
    exit code 2 and one line on standard error, and nothing else is written. A merely slow order is taken.
12. The same command always draws the same picture.

## Other rules

### Sizes and options
- A cookie that's twice as wide is assigned four times the area.
- A size that's given twice counts as two sizes, and each count has to suit the symmetry.
- A cookie whose share is under 1e-10 of the square of the tray's radius is refused as too small.
- What follows a size's first colon has to be exactly one topping's name, in lower case. Otherwise the
  order is refused before any baking, with exit code 2 and one line that gives the six names. If its
  tray, counts or diameters are wrong too, or it's too large, it's told that instead.
- A symmetry is at most 360, as is a number of sides, points or petals.
- An option whose value is too long for 64 bits is said to be out of range, without the range.

### Trays and labels
- A circle or an oval is a polygon of at least 180 sides, and areas are shares of that polygon.
- The width of a polygon, a star or a flower is that of the circle through its tips. In an outline, y
  points down the page.
- A typed tray or label may be off its symmetry by 0.1% of its own radius, and is then made exactly
  symmetric. A named shape gets no such allowance. An outline that needs over 0.099% may be refused. So
  may one that needs about half of that, if it has a dent or a bump where its turned copies have no corner.
- A label that comes within a millionth of the tray's radius of its outline touches it, and is refused.
- No label is refused as too small, but under about 3e-5 of the tray's radius no cells may be found.

### Cells
- Cells are numbered in the order of the sizes given, with the center cookie last.
- The search keeps the arrangement with the fewest misses, then the one whose worst miss is least, then
  the roundest. So `--tolerance` can change which you get. Of the further tries around a label, it
  passes over any with a miss that's larger than the worst that it had before them.
- Where a notch or the label cuts a scrap off a cell, the scrap joins the cell that it shares its longest
  edge with. Areas are measured after that.
- If a cell would go all the way around the label, a neighbor gets a wedge of it that reaches the label.
  If a notch hides the label from every neighbor, the cell shrinks instead, and the misses are listed.

### Neighbors and toppings
- Corners within 1e-7 of the tray's radius are one corner, and any longer edge makes two cells neighbors.
  Cells that only touch at a corner, or face each other across the label, aren't neighbors. Two that share
  edges on both sides of the label are one pair, with their lengths added.
- Differing neighbors come before symmetric toppings. So turned copies have the same topping, unless
  they touch or the search breaks them up to be rid of a match.
- With few cookies, some toppings may go unused.
- If matches remain and there are too many choices to try, the report says that the search found no
  choice with fewer.

### The picture
- A cell gets less rounding than was asked for if that would split its cookie, or take over 30% of it.
  Its icing and rings get less again if that would split them. They part only at a neck that's too
  narrow for them without any rounding, and then their corners are sharp.
- A cookie's dough is always in one piece. If the gap that's left around it would close a neck, it
  gets a thinner gap.
- Every cookie has garnish, but a long, thin one may have just one piece.
- The tray's lip is drawn outside its outline, so the page is a little larger than the tray.
