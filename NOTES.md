# Notes

## Open questions
None.

## Rules that must always hold
1. Every mark appears exactly once in the main sequence, in the order of its most visible cuts. With
   `--family`, each mark of a chosen family does, with the number that it has in the whole book.
2. Left and right ears are never swapped. A mark is listed and drawn with its own, even if the one who
   saw it exchanged them.
3. Marks that differ by a single cut, on the ear or in their words, always point to each other.
4. Cuts that would overlap on the ear are reported.
5. The families' terms are printed unchanged.
6. A torn or half-seen ear never rules out the animal's real owner, whatever is rightly counted.
7. No accepted cut leaves a loose piece of ear.
8. After one slip of its five kinds, `--near` always shows the real owner. It never shows a mark twice.
9. If any one cut is put on the wrong edge, or given the wrong name, `--near` shows the real owner, with
   or without counts, so long as that cut is told in just one `--saw`. A cut that's told wrongly in two is
   two slips, and `--near` needn't find its owner.
10. Choosing every family lists just what choosing none does.
11. Cuts that take the same skin are the same cut, in the pointers, the key and the comparisons, however
    they're drawn outside the ear.
12. Cuts that are the same are treated alike: a tear takes both or neither, and either may be seen where
    the other lies.
13. In a thin book, a row's marks and its "more" add up to that row's count in the whole book.

## Other rules
- Ears are drawn as seen from behind the animal: its left ear on the left, tips outward, front edges up.
- Marks are compared by what's gone from the ear, whatever the name, kind or place that describes it. Two
  cuts are the same if their pieces, or their outlines at one place, are within 1.5 mm of each other, or
  if a chain of such cuts joins them. Each is still drawn as given.
- Marks differ by a single cut if neither has more than one cut that the other lacks. That covers a cut
  added, left out, moved or exchanged for another.
- Marks read alike if neither has more than one unmatched cut. A cut is matched if the other mark has the
  same cut, or one with the same term at the same written place, however it's drawn. A cut that's written
  twice, under two terms, is matched by either.
- "Reads like" is only for a pair with no other pointer, and is no warning. Among the near twins, each
  cut that the other's ears lack is ringed. A mark's pointer lines go by their lowest number.
- A cut's visibility is the area that it takes away, so a long, thin slit ranks low.
- Names and terms are the families', but the book's own words, such as "left ear", are English.
- The key and the order go by shape, to within the same 1.5 mm. Edge cuts or holes have one entry wherever
  they're drawn along the ear, and it shows the outline that's most nearly centered.
- Cuts of different shapes or kinds share an entry, and rank together, if they take the same piece where
  marks have them, or at the tip, front 3 or middle 3, where the key draws cuts. The entry has each different
  picture, all with the same numbers. If it has several, a mark with its cuts in both ears is in both ranges.
- A cut that's written twice in a mark is an overlap, and otherwise counts as one cut.
- Marks that are mirror images, or that look the same, point to each other too. Terms play no part there.
- Marks sort by their most visible cut, then its ear (left first), then its place, and then by their
  next cut in the same way. Cuts of equal area, and marks that tie, keep their written order.
- Cuts that only touch count as overlapping, and so does a cut that's inside another's outline. Cuts
  that meet outside the ear don't. An overlap is also printed under the mark in the pocket pages.
- Names are printed as they were spelled where they were first defined, without the spaces at their ends.
  A control character in one is a mistake. Two cuts or marks of one family can't have names that match.
- Lines end in LF or CR LF. Any other line break inside a line is a mistake, even in a comment.
- Text is broken only at spaces. A word that's too long for its column is set smaller.
- A pocket page's running heading keeps its size, with as many whole names as fit, in order, and then "…".
  The first name is always there, and is set smaller only if it can't fit alone. The bar gives every name.
- An inherited cut keeps the relative's term. After `mirror of:`, changes name the new mark's own ears.
- `remove` takes the cut that it names, or else the same cut under another term.
- A cut or a relative may be named before it's defined. A family may go on in another file.
- It's a mistake for a mark to have no cuts, for a cut to miss the ear, or for an outline to cross itself.
- It's a mistake, at the line that adds or changes it, for a cut to leave any skin that isn't joined to the
  head, or only by a point. Taking the whole tip is fine. Cuts that only part the ear together overlap.
- Outlines are rounded to a tenth of a millimeter. Where one only runs along depth 0, it cuts nothing.
- A cut leaves no trace if the mark's other cuts take all of its skin, alone or between them. `--clear`
  doesn't expect it, and the torn and half-seen pages group the ear without it. It's still listed and
  reported, and counts for the order, twins and `--saw`, even toward a count. Where cuts hide each other,
  the larger stays, and one that's written twice stays.
- In the book, a torn ear has lost its tip and the cuts that lie at places 1 and 2. A cut lies at the
  place along the ear that's nearest its center, even if it was described at another. It also lies
  wherever the same cut would, by any family's term, even one that no mark has there. A tear takes it if
  any of those places is lost.
- A part of the book that would be empty is left out.
- With `--family`, the key still has every cut and term, but its ranges are of the chosen marks. Near twins
  are drawn if both are chosen. A torn ear's group needs two chosen marks. A family page still names a
  relative who's left out, by number. A mark that's left out is never drawn, and the comparisons open by
  saying that other families' marks may fit too.
- The cover names families only if `--family` is given, even if that's all of them. It counts their marks.
- Each `--family` that's unknown or has no marks is reported, as it was typed, and then no warnings are.
  If the descriptions have a mistake, only that is. "Every family" in rule 10 means those that have marks.
- In `compare`, a term stands for every cut that any family calls by it, but not for other shapes in its
  entry in the key. Finding no mark isn't a failure.
- A cut that lies away from the place it was described at may be seen there or anywhere that it lies, and
  is only missed if all of those are clear.
- `?` agrees with a cut that's described in that part or lies there. It means that even if a family has a
  cut named `?`.
- A count is a whole number from 1 to 9. At least that many different cuts agree with its `--saw`. Of
  those that `--clear` expects, at most that many agree with it and with no other `--saw`.
- One cut may agree with several `--saw`. Two that are given with the same count, part and term are one,
  whatever their case or spacing, and are corrected together. Two terms for one cut make two `--saw`.
- Two `--saw` that a correction makes the same stay two. Their counts don't add up, and a cut that agrees
  with both goes against neither's limit.
- `--near` tries one correction at a time: a `--saw` misplaced, the ears exchanged, a `--saw` that was
  another cut, a cut missed, and a `--saw` that was one too many. A mark goes under the first that it fits.
- A misplaced `--saw` goes from one place to any other in that ear, or from a whole edge to the other edge.
  If its count is 2 or more, one of its cuts may go there alone, as a new `--saw` with a count of 1. The
  old count then drops by one. That's one correction, under the same heading.
- "Look again" names up to three parts where the marks that are shown differ, by the cuts that lie there
  and leave a trace. The smallest largest group comes first. Ties go tip, front, back, middle, left ear first.
- The output file is replaced whole or not at all, and can't be one of the descriptions.
