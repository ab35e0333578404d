# Notes

## Open questions
None.

## Rules that must always hold
1. Before rounding, the cells cover the whole tray apart from any label, and no two overlap.
2. Every cookie that I ordered gets exactly one cell, in one piece, and there are no others.
3. Turning the tray by one step of its symmetry puts each cell on a cell of the same cookie size.
4. Every cell that misses its share of the area by more than the tolerance is listed, and no other.
5. Two cells that share an edge have different toppings, or else I'm told. Touching at a corner
   doesn't count, and a match is called unavoidable only if it is.
6. A rounded cookie and its rings stay inside their own cell.
7. The same command always draws the same picture.
8. An order is refused as too large if it's beyond one of these limits, and only then: 100,000 cookies,
   `--rings` 100, 500,000 rings in the picture, and `--rounds` 1000. That comes before any baking, with
   exit code 2 and one line on standard error, and nothing else is written. A merely slow order is taken.
9. The limits make no difference to the picture or the report of an order that's within them.
10. No cell, and no part of any cookie, is on the label, and none goes all the way around it.
11. An order without a label gives the same picture and report as it did before there were labels,
    except as rule 16 allows.
12. A cookie whose size names a topping has that topping. Every other cookie has one from `--toppings`.
13. Naming a topping never moves a cell, or changes the cells' numbers or their misses.
14. An order that names no topping on a size gives the same picture and report as it did before sizes
    could name one, except as rule 16 allows.
15. The report names every cookie whose icing is in pieces and every thin cell, and says so of no
    other.
16. An order that was drawn before the report had rule 15's lines keeps its picture, and the rest of its
    report, unless it had both a label and a miss.
17. The same corners get the same verdict on their symmetry, from any start and in either direction.

## Other rules
- Sizes are relative diameters: a cookie twice as wide is assigned four times the area, and all of them
  swell or shrink together to fill the tray.
- An order whose counts or tray don't suit its symmetry is refused. No cookie is added or dropped.
- Differing neighbors come before symmetric toppings, as when a cookie touches its own turned copy.
- The search keeps the arrangement with the fewest misses, then the one whose worst miss is least, then
  the roundest. So `--tolerance` can change which you get. Of the further tries around a label, it
  passes over any with a miss that's larger than the worst that it had before them.
- A circle or an oval is a polygon of at least 180 sides, and areas are shares of that polygon.
- The width of a polygon, a star or a flower is that of the circle through its tips. In an outline, y
  points down the page.
- A typed outline may be off its symmetry by 0.1% of its radius, and is then made exactly symmetric.
  Only its shape counts, and not where its corners were typed. A named shape gets no such allowance.
  An outline that needs over 0.099% may be refused. So may one that needs about half of that, if it
  has a dent or a bump where its turned copies have no corner.
- A symmetry is at most 360, as is a number of sides, points or petals.
- An option whose value is too long for 64 bits is said to be out of range, without the range.
- A cookie whose share is under 1e-10 of the square of the tray's radius is refused as too small.
- Corners within 1e-7 of the tray's radius are one corner. Any longer edge makes two cells neighbors.
- Where a notch or the label cuts a scrap off a cell, the scrap joins the cell that it shares its longest
  edge with. Areas are measured after that.
- Cells are numbered in the order of the sizes given, with the center cookie last.
- A size that's given twice counts as two sizes, and each count has to suit the symmetry.
- Turned copies have the same topping, unless they touch or the search breaks them up to be rid of a
  match. With few cookies, some toppings may go unused.
- If matches remain and there are too many choices to try, the report says that the search found no
  choice with fewer, and doesn't call them unavoidable.
- Neighbors whose sizes name the same topping both keep it, and are listed as a match. "Unavoidable"
  means that no choice from `--toppings` for the other cookies has fewer matches.
- What follows a size's first colon has to be exactly one topping's name, in lower case. Otherwise the
  order is refused before any baking, with exit code 2 and one line that gives the six names. If its
  tray, counts or diameters are wrong too, or it's too large, it's told that instead.
- A cell gets less rounding than was asked for if that would split its cookie, or take over 30% of it.
  Its icing and rings get less again if that would split them. They part only at a neck that's too
  narrow for them without any rounding, and then their corners are sharp.
- Every piece of icing counts in the report, however small it is or close to the next.
- A cookie's dough is always in one piece. If the gap that's left around it would close a neck, it
  gets a thinner gap.
- Every cookie has garnish, but a long, thin one may have just one piece.
- With a label, the cookies' shares are shares of the tray less the label.
- Cells that only face each other across the label aren't neighbors. Two that share edges on both
  sides of it are one pair, with their lengths added.
- A label that comes within a millionth of the tray's radius of its outline touches it, and is refused.
- A typed label may be off its symmetry by 0.1% of its own radius, and not the tray's.
- If a cell would go all the way around the label, a neighbor gets a wedge of it that reaches the label.
  If a notch hides the label from every neighbor, the cell shrinks instead, and the misses are listed.
- No label is refused as too small, but under about 3e-5 of the tray's radius no cells may be found.
- The tray's lip is drawn outside its outline, so the page is a little larger than the tray.
