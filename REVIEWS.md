# Reviews

## 2027-01-08, at e6e4d02

**No bug was found.**

### What was tried
- About 4,600 generated orders, with a separate checker that read the SVG back. They mixed named
  toppings, symmetries, labels, concave trays, densely traced outlines and sizes up to 1000 to 1. It
  checked the counts, areas, symmetry, toppings, listed misses and matches, and that each cookie is in
  its cell. About a tenth were refused, nearly all for a label that didn't fit or had just one cookie.
- "Unavoidable", against a brute-force search on small orders, and against a second search on 200
  orders of 36 to 114 cookies with named toppings. Neither ever beat it.
- 900 orders with and without rounding. It split no icing or ring.
- 100,000 cookies with four toppings (70 s, no match), a symmetry of 360, and outlines of 2,000 corners.
- Malformed sizes, toppings and options, and one core against four.
- `-o` through a link, to a folder, and with a write that fails partway, which kept the old file.
- A dozen pictures, by eye, in a browser.

### For the owner to decide
README.md or NOTES.md allows each of these, but a designer could mind. The worst is first.

1. **A giant beside a label can turn one cookie into a splinter, with no warning.** In
   `1x200 40x10 --label rectangle:120x48`, cell 21 is the wedge that keeps the giant from going around
   the label. Its cookie is about 53 mm long and 1.4 mm wide, while the others of its size are about
   12 mm across. The report says that all is well, since the cell's area is right. In
   `1x300 40x10 -t rectangle:240x160 --label circle:60`, cookie 25 fills just 28% of such a cell.
   Should the report name a cookie like that?
2. **A banner label among a few cookies usually gives large misses that could be avoided.**
   `5x30 -t rectangle:240x160 --label rectangle:200x20` has two cells that are 17% off. They're listed,
   and README.md says to try another seed. But only 3 of the seeds from 1 to 20 have no miss.
3. **Specks beside a giant take minutes, with no sign of progress.** `1x10000 2000x1` took 141 s on four
   cores, where `2000x10` takes about a second.
4. **A match or so may be avoidable when the report says that the search found no choice with fewer.**
   `6x60:chocolate 48x35 30x20 --seed 185 --toppings strawberry,pistachio,chocolate` lists 13, and the
   same cells can have 12. That happened in 2 of the 200 orders above, each time by one match.

## 2027-01-08, at 94ce7bb

**One small bug was found.** This review looked where the one above didn't.

### Bug
1. **Whether a typed outline has its symmetry depends on which corner is typed first.** These are the
   same six corners, to 0.1 mm, in the same order around:

       tmp/main 6x30 -s 3 -t 'outline:47.5,1.3 72.5,1.3 117.1,78.5 104.6,100.1 15.4,100.1 2.9,78.5'
       tmp/main 6x30 -s 3 -t 'outline:104.6,100.1 15.4,100.1 2.9,78.5 47.5,1.3 72.5,1.3 117.1,78.5'

   - **Right answer:** both are drawn. NOTES.md lets a typed outline be 0.1% of its radius off its
     symmetry, and says "Only its shape counts, and not where its corners were typed". The radius is
     60 mm, and each corner is within 0.03 mm (0.05%) of an exactly symmetric outline.
   - **What it did:** it drew the second. It refused the first with exit code 2 and "the outline doesn't
     have that symmetry", as it did from five of the six starting corners. `--label` does the same.

   That outline is 0.101% from its own turned copy, so by that measure both could be refused. But the
   one below is at most 0.092% from any of its turned copies. With `12x30 -s 6` it's refused as it
   stands, and drawn from each of its other 29 corners:

       outline:277.1,69.6 277.5,70 352.5,199.9 352.7,200.4 352.7,200.9 352.7,201.4 352.5,201.9
       277.5,331.8 277.1,332.2 276.7,332.6 276.2,332.8 275.7,332.8 125.7,332.8 125.2,332.8 124.7,332.6
       124.3,332.2 124,331.8 49,201.9 48.8,201.4 48.7,200.9 48.8,200.4 49,199.9 124,70 124.3,69.6
       124.7,69.3 125.2,69.1 125.7,69 275.7,69 276.2,69.1 276.7,69.3

   It was only seen close to the allowance, and it gives a refusal, never a wrong picture.

### What was tried
- 8,600 generated orders, with a separate checker for the drawn layers: each lies inside the one before,
  the garnish is on the icing, and turned copies fill their cells alike. They had spiral and blocky trays,
  labels that nearly fill or touch the tray, symmetries up to 60, and extreme `--rounding`, `--rounds`
  and `--tolerance`. None panicked or failed to find cells. About 4% were refused for their labels.
- Rules 11 and 14 of NOTES.md, against builds from before named toppings (600 orders), and from before
  labels and limits (338). Every picture and report was the same, byte for byte.
- About 15,000 typed outlines with a symmetry, rounded, with extra corners and from different starts.
- Four toppings on 400 orders of up to about 2,700 cookies, most with a symmetry. None had a match.
- Traced trays of up to 8,000 corners, and labels of up to 5,000. The slowest outline was
  `2x10 --label flower:360:120`, at 18 s. 100,000 cookies in a star, with a label and a named topping,
  took 90 s.
- `-o` to a pipe, a dangling link and odd names, a full or closed output, and extreme numbers.

### For the owner to decide
README.md or NOTES.md allows each of these, but a designer could mind. The worst is first.

1. **One cookie can look like two, with no warning.** In
   `1x30 3x60 -t rectangle:300x100 --label oval:140x46`, cell 4 has two lobes, joined past the label
   by a neck of 0.4 mm. Each lobe has its own icing and rings, so four cookies look like five, and the
   report says that all is well. Six of 504 plain orders with a label had a cell with a thin neck between
   large lobes, down to 0.01 mm. Should the search avoid such a cell, or the report name it?
2. **Another seed doesn't always cure a miss.** `1x30 3x60 -t oval:300x100 --label oval:140x46` has two
   cells that are 14% off, and each of the seeds from 1 to 20 has two misses. They're listed.
3. **A small center cookie between just two others is a stripe.** In `2x60 1x10 -s 2` it's 300 mm long
   and 3 mm wide. Straight walls leave no other way, but the report doesn't mention it.
