# Reviews

The three bugs below have since been fixed, and so have cases 1, 8 and 11 for the owner.

## 2027-01-09, of 1c0ea53

One bug was found. The program wasn't changed.

### Bug: the knife's path outside the ear can hide a twin, and rule out the owner

Two families round off the tip along the same curve. Njukča draws the curve one point further at each end,
where it's already outside the ear.

    edge cut: biehkki
      outline: -5,0 0,11 5,0
    hole: ráigi
      outline: -4,0 0,4 4,0 0,-4

    family: Giron
    tip cut: jorba
      outline: -16,0 -16,16 -10,9 0,6 10,9 16,16 16,0
    mark: Máret
      left tip: jorba
      right back 3: biehkki

    family: Njukča
    tip cut: jorbbas
      outline: -22,0 -22,28 -16,16 -10,9 0,6 10,9 16,16 22,28 22,0
    mark: Elle
      left tip: jorbbas
      right back 3: biehkki
      right middle 4: ráigi

**The right answer.** The two tip cuts take exactly the same skin, as a separate count on a 0.1 mm grid
confirms. README.md lets an outline run outside the ear, and NOTES.md compares marks by what's gone from it.
So the marks differ by the hole alone and must point to each other (SPEC.md, rule 3), and a look at the left
ear must keep both (rule 6).

**What the program did,** each time with exit code 0 and no warning:
- `list` and `book` give neither mark a pointer, and the book has no near twins.
- `compare --saw "left tip: jorba" --clear left` says `1 mark fits.` and gives Máret, though the calf may be
  Elle's.
- "Only the left ear seen" has that ear twice, each with "1 mark fits", and the key has the cut twice.
- Without Elle's hole the marks are the same, but they're `One cut from` each other, and aren't reported.

With `-22,16` and `22,16` in place of `-22,28` and `22,28`, `list` and `compare` are right. Of 1,500 random
pairs of tip cuts that differ only outside the ear, 60 weren't found to be the same.

### For the owner to decide

These follow README.md or NOTES.md, or aren't ruled out by them, but could hurt a user. Each was seen.

1. **A thin book can give a stray to the wrong owner.** Its comparisons say "1 mark fits" when a mark that's
   left out fits too. Only a comparison's first page says that other families' marks may fit. This is the
   open question in NOTES.md.
2. **Counting notches loses the owner of an outline that has two.** With `-20,0 -15,11 -10,0 10,0 15,11 20,0`
   at left back 3, `--saw "2 left back: ?" --clear left` finds no mark, though `--near` does. README.md
   advises two lines, but `check` says nothing.
3. **A hole that's drawn through the edge isn't found on that edge.** The hole `-5,-24 5,-24 5,-35 -5,-35` at
   left middle 3 leaves a notch in the back edge. `--saw "left back: ?" --clear left` rules out its owner,
   unless some edge cut takes the same piece. There's no warning.
4. **Other families' cuts can join two that are far apart.** If notches 6, 7, … 14 mm deep are defined, even
   unused, a mark with the 6 mm notch "looks the same as" one with the 14 mm notch. The exit code is 1, and
   the key has one picture for all nine.
5. **Cuts that can't be seen can hide a twin.** A mark with two holes in a tip that it cuts off doesn't point
   to the same mark without those holes and with one more notch. The overlaps are reported.
6. **A cut in a tip that falls off is still expected.** Two notches, `-3,0 0,28 3,0` at right front 2 and right
   back 2, part the ear between them. If the mark has a hole at right middle 1, giving both notches and
   `--clear right` rules out the owner. The notches' overlap is reported.
7. **`remove` can deny a cut that the relative is listed with.** Two families draw biehkki 11 and 9 mm deep. A
   mark in one is `like:` a mark in the other, and removes its biehkki. The mistake says `there's no "biehkki"
   at left back 3 to remove`, with no hint that the family has to be named.

### Also tried, with nothing wrong

- `--family` in capitals, with combining accents, empty and unknown. 306 choices of families were checked
  against the whole list, and those of one or two also for the book's cover, sequence and ranges.
- 5,725 random reports, with parts that overlap and with counts. They were true, or had one cut missed,
  imagined, misnamed or on the wrong edge. The owner was always shown.
- 2,500 pairs of odd outlines, up to the limit of 120 mm, through `book` and `compare --near`. None panicked.
- Files that are empty, cut short, given twice, piped in, in UTF-16, or with a byte-order mark and CR LF. A name
  with markup in it. Output through links, on to a description, and to a full disk.
- Size: the book takes 12 s for 2,000 marks with 2,000 terms, and 6 s for 2,000 marks with outlines of 60 points.

Pages were read as text. None was looked at in a browser or on paper.

## 2027-01-09, a second review, of 6919ec4

It looked where the first didn't, mainly at using the book as a herder would. Two more bugs were found. The
program wasn't changed, so the bug above is still open too.

### Bug: the key leads away from the owner, when two outlines take the same skin

Two families take the same straight slice, 5 mm deep, off an edge. Both start and end the stroke outside the ear.

    edge cut: biehkki
      outline: -5,0 0,11 5,0

    family: Giron
    edge cut: vanja
      outline: -32,0 -32,5 32,5 32,0
    mark: Máret
      left back 3: vanja

    family: Njukča
    edge cut: vanjas
      outline: -40,0 -40,5 40,5 40,0
    mark: Elle
      left back 3: vanjas
      right back 3: biehkki
      right back 4: biehkki

**The right answer.** The two slices take exactly the same skin, as a separate count on a 0.1 mm grid confirms.
The program agrees: "Only the left ear seen" has both marks beside one picture. So the key should have one entry
for the slice, with `No. 1–2`. NOTES.md says that the key goes by shape, and the key itself says "Go down to the
first cut that the animal has".

**What the program did,** with exit code 0 and no warning. The key of `book` has the same picture twice: first
`vanjas (Njukča)` with `No. 1`, and then `vanja (Giron)` with `No. 2`. Someone with Máret's calf stops at the
first, and is sent to Elle alone. Elle's entry has no pointer to Máret. Unlike in the first review's bug, `compare`
and the comparisons are right here.

**It also happens when the cuts are of two kinds.** In place of the two slices, give Máret the tip cut
`8,0 8,30 30,30 30,0` at left tip, and Elle the edge cut `0,0 4.9,11.8 33,0` at left front 1. These take the same
corner off the tip, and src/catalog.tests has them as one cut. But the key draws Elle's in the middle of the edge,
where no animal has it. The only picture that matches her calf is the tip cut's, and that leads to Máret alone.

### Bug: a torn ear's page leaves out an owner who has the same notch

Two families draw one notch, 1 mm apart.

    tip cut: gieška
      outline: -19,0 0,27 19,0
    tip cut: sárggaldat
      outline: -3,0 0,38 3,0

    family: Giron
    edge cut: biehkki
      outline: 0,0 7.5,11 15,0
    mark: Máret
      left tip: gieška
      left back 3: biehkki
      right tip: gieška
    mark: Ánte
      like: Máret
      change left tip: sárggaldat

    family: Njukča
    edge cut: bihttá
      outline: 1,0 8.5,11 16,0
    mark: Elle
      left back 3: bihttá
      right tip: gieška

**The right answer.** By NOTES.md, cuts within 1.5 mm are the same, and `list` has Elle `One cut from` both of
the others. So the three marks differ only at the left tip, and no tear that takes the tip can tell them apart.
"Left ear torn" should say `3 marks fit` (rule 6).

**What the program did,** with exit code 0 and no warning. "Left ear torn" says `2 marks fit`, and gives Máret
and Ánte. Elle isn't on those pages, so her calf matches that picture and is given to Giron.

This follows the letter of the line in NOTES.md on where a cut lies, but breaks rule 6. It's a narrow case: it
takes a cut that's about halfway between places 2 and 3. With `0,0 8,11 16,0` for bihttá, all three are given.

### For the owner to decide

These go on from the list above. Each was seen.

8. **A space inside a name can split a family, and thin its book.** A family goes on in another file, where
   `Stuora Giron` has two spaces, or a no-break space. That makes another family, with no warning.
   `--family "Stuora Giron"` then leaves those marks out, with exit code 0.
9. **A cut that only grazes the ear counts in full.** The tip cut `-15,0 -18,3 1,0` takes too little skin to show
   on a 0.1 mm grid, but is accepted. A mark with it and a hole isn't reported as looking the same as one with the
   hole alone. Giving the hole and `--clear left` rules out its owner, and says `1 mark fits.`
10. **A torn ear loses the whole of a deep cut.** The slit `-3,0 0,70 3,0` at the tip runs 17 mm past the tear.
    "Left ear torn" still puts its mark with those that have nothing there, under a picture with no slit.
11. **"Look again" can name parts that tell nothing.** With the tip cut and the edge cut above, which take the same
    corner, `--saw "left: ?" --near` names left tip and left front first, though the left ears are the same.

### Also tried, with nothing wrong

- 3,000 random pairs of tip cuts, edge cuts and holes, many of them hollow or off center, against a separate model
  on a 0.2 mm grid. No overlap was missed, and `compare` found the edge cuts and holes at the place where they lie.
  Two overlaps that the model didn't have were of cuts that only graze the ear, as in 9.
- The page numbers in the contents, in whole and thin books of up to 507 pages.
- `-o` on to a description that's read from standard input, or through standard output. Both are refused.
- Outlines of 250 points, as if traced: `check` takes 1 s for 96 marks, and 5 s for 500.

There was no browser or SVG renderer to hand, so the pictures were again read as coordinates. Nobody has yet seen
the book in a browser or on paper.
