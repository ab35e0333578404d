# Reviews

## 2027-01-08, at e6e4d02

**No bug was found.**

### What was tried
- About 4,600 generated orders, with a separate checker that read the SVG back. They mixed named
  toppings, symmetries, labels, concave trays, densely traced outlines and sizes up to 1000 to 1. It
  checked the counts, areas, symmetry, toppings, listed misses and matches, and that each cookie is in
  its cell. About a tenth were refused, nearly all for a label that didn't fit or had just one cookie.
- "Unavoidable", against a brute-force search on small orders, and against a second search on 200
  orders of 36 to 114 cookies with named toppings. Neither ever beat it.
- 900 orders with and without rounding. It split no icing or ring.
- 100,000 cookies with four toppings (70 s, no match), a symmetry of 360, and outlines of 2,000 corners.
- Malformed sizes, toppings and options, and one core against four.
- `-o` through a link, to a folder, and with a write that fails partway, which kept the old file.
- A dozen pictures, by eye, in a browser.

### For the owner to decide
README.md or NOTES.md allows each of these, but a designer could mind. The worst is first.

1. **A giant beside a label can turn one cookie into a splinter, with no warning.** In
   `1x200 40x10 --label rectangle:120x48`, cell 21 is the wedge that keeps the giant from going around
   the label. Its cookie is about 53 mm long and 1.4 mm wide, while the others of its size are about
   12 mm across. The report says that all is well, since the cell's area is right. In
   `1x300 40x10 -t rectangle:240x160 --label circle:60`, cookie 25 fills just 28% of such a cell.
   Should the report name a cookie like that?
2. **A banner label among a few cookies usually gives large misses that could be avoided.**
   `5x30 -t rectangle:240x160 --label rectangle:200x20` has two cells that are 17% off. They're listed,
   and README.md says to try another seed. But only 3 of the seeds from 1 to 20 have no miss.
3. **Specks beside a giant take minutes, with no sign of progress.** `1x10000 2000x1` took 141 s on four
   cores, where `2000x10` takes about a second.
4. **A match or so may be avoidable when the report says that the search found no choice with fewer.**
   `6x60:chocolate 48x35 30x20 --seed 185 --toppings strawberry,pistachio,chocolate` lists 13, and the
   same cells can have 12. That happened in 2 of the 200 orders above, each time by one match.
