# Reviews

## 2027-01-09, of 1c0ea53

One bug was found. The program wasn't changed.

### Bug: the knife's path outside the ear can hide a twin, and rule out the owner

Two families round off the tip along the same curve. Njukča draws the curve one point further at each end,
where it's already outside the ear.

    edge cut: biehkki
      outline: -5,0 0,11 5,0
    hole: ráigi
      outline: -4,0 0,4 4,0 0,-4

    family: Giron
    tip cut: jorba
      outline: -16,0 -16,16 -10,9 0,6 10,9 16,16 16,0
    mark: Máret
      left tip: jorba
      right back 3: biehkki

    family: Njukča
    tip cut: jorbbas
      outline: -22,0 -22,28 -16,16 -10,9 0,6 10,9 16,16 22,28 22,0
    mark: Elle
      left tip: jorbbas
      right back 3: biehkki
      right middle 4: ráigi

**The right answer.** The two tip cuts take exactly the same skin, as a separate count on a 0.1 mm grid
confirms. README.md lets an outline run outside the ear, and NOTES.md compares marks by what's gone from it.
So the marks differ by the hole alone and must point to each other (SPEC.md, rule 3), and a look at the left
ear must keep both (rule 6).

**What the program did,** each time with exit code 0 and no warning:
- `list` and `book` give neither mark a pointer, and the book has no near twins.
- `compare --saw "left tip: jorba" --clear left` says `1 mark fits.` and gives Máret, though the calf may be
  Elle's.
- "Only the left ear seen" has that ear twice, each with "1 mark fits", and the key has the cut twice.
- Without Elle's hole the marks are the same, but they're `One cut from` each other, and aren't reported.

With `-22,16` and `22,16` in place of `-22,28` and `22,28`, `list` and `compare` are right. Of 1,500 random
pairs of tip cuts that differ only outside the ear, 60 weren't found to be the same.

### For the owner to decide

These follow README.md or NOTES.md, or aren't ruled out by them, but could hurt a user. Each was seen.

1. **A thin book can give a stray to the wrong owner.** Its comparisons say "1 mark fits" when a mark that's
   left out fits too. Only a comparison's first page says that other families' marks may fit. This is the
   open question in NOTES.md.
2. **Counting notches loses the owner of an outline that has two.** With `-20,0 -15,11 -10,0 10,0 15,11 20,0`
   at left back 3, `--saw "2 left back: ?" --clear left` finds no mark, though `--near` does. README.md
   advises two lines, but `check` says nothing.
3. **A hole that's drawn through the edge isn't found on that edge.** The hole `-5,-24 5,-24 5,-35 -5,-35` at
   left middle 3 leaves a notch in the back edge. `--saw "left back: ?" --clear left` rules out its owner,
   unless some edge cut takes the same piece. There's no warning.
4. **Other families' cuts can join two that are far apart.** If notches 6, 7, … 14 mm deep are defined, even
   unused, a mark with the 6 mm notch "looks the same as" one with the 14 mm notch. The exit code is 1, and
   the key has one picture for all nine.
5. **Cuts that can't be seen can hide a twin.** A mark with two holes in a tip that it cuts off doesn't point
   to the same mark without those holes and with one more notch. The overlaps are reported.
6. **A cut in a tip that falls off is still expected.** Two notches, `-3,0 0,28 3,0` at right front 2 and right
   back 2, part the ear between them. If the mark has a hole at right middle 1, giving both notches and
   `--clear right` rules out the owner. The notches' overlap is reported.
7. **`remove` can deny a cut that the relative is listed with.** Two families draw biehkki 11 and 9 mm deep. A
   mark in one is `like:` a mark in the other, and removes its biehkki. The mistake says `there's no "biehkki"
   at left back 3 to remove`, with no hint that the family has to be named.

### Also tried, with nothing wrong

- `--family` in capitals, with combining accents, empty and unknown. 306 choices of families were checked
  against the whole list, and those of one or two also for the book's cover, sequence and ranges.
- 5,725 random reports, with parts that overlap and with counts. They were true, or had one cut missed,
  imagined, misnamed or on the wrong edge. The owner was always shown.
- 2,500 pairs of odd outlines, up to the limit of 120 mm, through `book` and `compare --near`. None panicked.
- Files that are empty, cut short, given twice, piped in, in UTF-16, or with a byte-order mark and CR LF. A name
  with markup in it. Output through links, on to a description, and to a full disk.
- Size: the book takes 12 s for 2,000 marks with 2,000 terms, and 6 s for 2,000 marks with outlines of 60 points.

Pages were read as text. None was looked at in a browser or on paper.
