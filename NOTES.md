# Notes

## Open questions
None.

## Rules that must always hold
1. Every mark appears exactly once in the main sequence, in the order of its most visible cuts.
2. Left and right ears are never swapped. A mark is listed and drawn with its own, even if the one who
   saw it exchanged them.
3. Marks that differ by a single cut, on the ear or in their words, always point to each other.
4. Cuts that would overlap on the ear are reported.
5. The families' terms are printed unchanged.
6. A torn or half-seen ear never rules out the animal's real owner, whatever is rightly counted.
7. No accepted cut leaves a loose piece of ear.
8. After one slip of its five kinds, `--near` shows the real owner, and it never shows a mark twice. One cut
   on the wrong edge or under the wrong name is one slip, counted or not, if it's told in just one `--saw`.
9. A thin book agrees with the whole book. Each chosen mark appears once, with the same number, and a row's
   marks and its "more" add up to that row's whole count. Choosing every family that has marks lists just
   what choosing none does.
10. Cuts that take the same skin are the same cut, however they're drawn outside the ear. The same cuts are
    treated alike in the pointers, the key and the comparisons: a tear takes both or neither, and either
    may be seen where the other lies.

## Other rules

### Descriptions
- Lines end in LF or CR LF. Any other line break inside a line is a mistake, even in a comment.
- Names are printed as they were spelled where they were first defined, without the spaces at their ends.
  A control character in one is a mistake. Two cuts or marks of one family can't have names that match.
- A cut or a relative may be named before it's defined. A family may go on in another file.
- After `mirror of:`, changes name the new mark's own ears.
- `remove` takes the cut that it names, or else the same cut under another term.
- Outlines are rounded to a tenth of a millimeter. Where one only runs along depth 0, it cuts nothing.
- It's a mistake for a mark to have no cuts, for a cut to miss the ear, or for an outline to cross itself.
  Skin that's joined to the head only by a point is loose.

### Cuts
- The 1.5 mm within which cuts are the same is between the pieces that they take, whatever name, kind or
  place describes them, or between their outlines at one place. Each is drawn as it was given.
- A cut lies at the place along the ear that's nearest its center, even if it was described at another. It
  also lies wherever the same cut would, by any family's term, even one that no mark has there.
- Cuts overlap if they touch, if one is inside the other's outline, or if they part the ear between them,
  but not if they only meet outside the ear. A cut that's written twice is an overlap, and otherwise one cut.
- A cut is hidden if the mark's other cuts take all of its skin, alone or between them. Where cuts hide each
  other the larger shows, and one that's written twice doesn't hide itself. A hidden cut is listed, and
  counts for the order and for `--saw`, even toward a count.

### Twins
- Marks differ by a single cut if neither has more than one cut that the other lacks. That covers a cut
  added, left out, moved or exchanged for another.
- Marks read alike if neither has more than one unmatched cut. A cut is matched if the other mark has the
  same cut, or one with the same term at the same written place. A cut that's written twice, under two
  terms, is matched by either. "Reads like" is only for a pair with no other pointer, and is no warning.
- A mark's pointer lines go by their lowest number. Among the near twins, a pair that's one cut apart or
  reads alike has a ring on each cut that the other's ears lack.

### The book
- Ears are drawn as seen from behind the animal: its left ear on the left, tips outward, front edges up.
- A cut's visibility is the area that it takes away, so a long, thin slit ranks low. Cuts of equal area keep
  their written order.
- Cuts of one shape, to within 1.5 mm, share an entry in the key. Edge cuts or holes do so wherever they're
  drawn along the ear, and the picture is of the outline that's most nearly centered.
- Cuts of different shapes or kinds share an entry if they take the same piece where marks have them, or at
  the tip, front 3 or middle 3, where the key draws cuts. The entry has each different picture, all with the
  same numbers. If it has several, a mark with its cuts in both ears is in both ranges.
- A torn ear has lost every cut that lies at the tip or at place 1 or 2, even if it lies elsewhere too.
- A part of the book that would be empty is left out. The book's own words, such as "left ear", are English.
- Text is broken only at spaces. A word that's too long for its column is set smaller.
- A pocket page's running heading keeps its size, with as many whole names as fit, in order, and then "…".
  The first name is always there, and is set smaller only if it can't fit alone. The bar gives every name.
- The output file is replaced whole or not at all, and can't be one of the descriptions.

### A thin book
- Its key has every family's cuts and terms. A pair of near twins, or a torn ear's group, needs two chosen
  marks. A mark that's left out is never drawn, and the comparisons open by saying that such marks may fit.
- The cover names families only if `--family` is given, even if that's all of them.
- Each `--family` that's unknown or has no marks is reported, as it was typed, and then no warnings are.
  If the descriptions have a mistake, only that is.

### Comparing
- A term stands for every cut that any family calls by it, but not for other shapes in its entry in the key.
  `?` stands for any cut, even if a family has one named `?`. Finding no mark isn't a failure.
- A cut may be seen at the place that it was described at, or anywhere that it lies. `--clear` only expects
  it if all of those are clear.
- Each `--saw` is counted by itself, so counts never add up. A cut that agrees with several helps to reach
  each one's count, and goes against no one's limit.
- Two `--saw` that are given with the same count, part and term are one, whatever their case or spacing, and
  are corrected together. Two terms for one cut make two, and so do two that a correction makes the same.
- `--near` tries its slips in the order that README.md gives, and a mark goes under the first that it fits.
- A misplaced `--saw` goes from one place to any other in that ear, or from a whole edge to the other edge.
  A cut that goes alone becomes a `--saw` with a count of 1, and the old count drops by one.
- "Look again" goes by the cuts that lie in each part and aren't hidden. The part whose largest group of
  marks is smallest comes first. Ties go tip, front, back, middle, left ear first.
