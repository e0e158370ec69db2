# Reindeer Earmark Pocketbook

Draws a pocketbook of reindeer earmarks from the families' written descriptions. The book is one HTML
file of A6 pages, to read on a phone or print from a browser. It has:

- a key, which leads from an animal's most visible cut to the marks that it could have
- pocket pages, where every mark is numbered, drawn, and points to its near twins
- near twins side by side, with the telling cut ringed
- comparisons for when only one ear is seen, or one is torn
- family pages, which show how each mark comes from a relative's

## Running it

    stet build
    tmp/main book examples/district.txt -o tmp/book.html
    tmp/main check examples/district.txt
    tmp/main list examples/district.txt
    tmp/main compare examples/district.txt --saw "left tip: gieška" --clear "right back"

`check` only reports problems, and `list` prints the main sequence as text. `compare` lists the marks
that fit what you made out on an animal, or draws them if you add `-o FILE`. Give `--saw` for each cut
that you saw, and `--clear` for each part that you're sure has no other cuts. A part can be as wide as
`left` or `left back`, or as narrow as `left back 3`. A cut that lies wholly in skin that's cut away
can't be seen, so `--clear` doesn't expect it, and nor do the book's comparisons.

Write `?` for a cut that you couldn't name, as in `left back: ?`. A count from 1 to 9 may come first, as
in `2 left back: biehkki`. A mark then needs at least that many such cuts. In the parts that are clear it
may have no more, apart from those that agree with another `--saw`.

A mark points to those that it's `One cut from`, `Looks the same as` or is a `Mirror image of`. It also
says `Reads like` if another mark is within one cut of it once you go by the terms too, however each
family draws them.

Every command takes several files, so each family can keep its own. The exit code is 0 if all is well.
It's 1 if the work was done, but cuts overlap or two marks look the same. It's 2 if the work couldn't be
done, as after a mistake in a description. Problems are printed with their file and line.

## A thin book for a few families

`book` and `list` take `--family NAME`, which may be repeated, and then cover only those families' marks.

    tmp/main book examples/district.txt --family Giron --family Čuonjá -o tmp/thin.html

Each mark keeps its number from the whole book, so the numbers may have gaps. The cover counts the chosen
marks and names their families. The key's ranges, the near twins and the comparisons go by the chosen marks
alone, so a stray from another family needs the whole book, or `compare`. If marks that are left out fit a
row of the comparisons too, it says how many, as in `1 more in the whole book`. A chosen mark still points
to all of its twins, and names its relative, even if they're left out.

Give all the descriptions, as usual. They're all read, and all their problems are reported. If a family
is unknown, or has no marks, nothing is listed or written, and the exit code is 2.

## If you may have misread the ear

`compare` trusts every word. With `--near`, it goes on to the marks that would fit if you made one slip:
you misplaced a `--saw`, exchanged the ears, took one cut for another, missed a cut, or saw one too many.
A `--saw` that counts several cuts may be misplaced whole, or by one cut alone. Tell of each cut in just
one `--saw`, since a mistake that's in two of them is two slips, and `--near` may then miss the owner.

Each mark is shown once, with its own left and right. The last line names up to three parts that best
tell those marks apart. With `-o FILE`, all of that is drawn.

    $ tmp/main compare examples/district.txt --saw "right tip: gieška" --saw "2 right back: ?" \
        --clear right --near
    0 marks fit.
    If the ears were exchanged:
    3 Ánte (Giron)
      left tip: gieška
      left back 3: biehkki
      left back 4: biehkki
      right tip: sárggaldat
      right front 3: vanja
      One cut from 2 Máret (Giron), 4 Ánte Niillas (Giron)
    If "right tip: gieška" was another cut:
    10 Iŋgá (Njukča)
      left middle 3: ráigi
      right tip: skivdnji
      right back 2: bihttá
      right back 3: bihttá
      Mirror image of 9 Elle (Njukča)
    Look again at left tip, left back, left middle.

## Describing marks

A description is a UTF-8 text file. [examples/district.txt](examples/district.txt) is a longer one.

    # Blank lines, indentation and lines like this one are ignored.
    title: Summer marking

    # Cuts above the first family in a file are shared by all.
    tip cut: gieška
      outline: -19,0 0,27 19,0
    edge cut: biehkki
      outline: -5,0 0,11 5,0
    hole: ráigi
      outline: -4,0 0,4 4,0 0,-4

    family: Giron

    # The family's own word for a cut, and a cut of its own.
    cut: bihttá
      same as: biehkki
    tip cut: sárggaldat
      outline: -3,0 0,38 3,0

    mark: Máret
      left tip: gieška
      right back 3: bihttá
      note: From her grandmother.

    mark: Ánte
      like: Máret
      change left tip: sárggaldat
      remove right back 3: bihttá
      add right middle 4: ráigi

    # Máret's mark with the ears exchanged.
    mark: Risten
      mirror of: Máret

**Places.** Each ear, the animal's own `left` or `right`, has a `tip`, and five places along its `front`
edge, its `back` edge and its `middle`. They're 15 mm apart, and 1 is nearest the tip. Holes go in the
middle.

**Outlines.** An outline is the path of the knife, as points in millimeters, on an ear that's 120 long
and 56 wide. A tip cut or an edge cut starts and ends at depth 0. It may run outside the ear, so
`-20,0 -20,10 20,10 20,0` takes 10 mm straight off the tip. But it can't cut across the ear, and leave
some skin that's no longer joined to the head. That's a mistake at the line that puts it in a mark.

| For | A point's first number | Its second |
|-|-|-|
| `tip cut` | toward the front edge | depth from the tip |
| `edge cut` | toward the tip | depth from the edge |
| `hole` | toward the tip | toward the front edge |

Cuts that take the same skin are the same cut, however they're drawn outside the ear. Otherwise they're the
same only if they lie within 1.5 mm of each other, or a chain of such cuts joins them. A notch that's drawn
from its corner, or described from the next place, usually counts as one that has moved.
So **center each outline on its place**: write `-5,0 0,11 5,0`, and not `0,0 5,11 10,0`.

An outline with two notches is one cut, and doesn't match the same two notches when another family
writes them apart. So **write two notches on two lines**, each at its own place.

**Names.** A name means the family's own cut or mark, or else a shared one, or else the only one that
there is. To choose another family's, write `Máret (Giron)`. The name of a family, a mark or a cut matches
whatever its case, and any run of spaces or no-break spaces matches any other. Accents count.

## What's proved, and what's tested

Three limits apply to every rule below.

- **Reading and printing are only tested.** The proofs start once the descriptions and options have been
  read, and their names looked up. Nearly all stop before anything is listed or drawn. They cover the runs
  that finish, and don't say that good input is accepted.
- **Geometry is only tested.** The proofs trust the program's word on a cut's area and where it lies, on
  whether two cuts are the same or different, and on whether one meets another, hides it or leaves loose
  skin.
- **The proofs go by the cuts as they're described.** An outline with two notches is one cut, and a hole
  is in the middle even if it's drawn through the edge. If you report those as they look, `compare` may
  rule out the owner.

| Rule | Proved | Also only tested |
|-|-|-|
| Each mark once | Each mark is in the main sequence exactly once. Breaking it into pages loses, repeats and reorders nothing. | Keeping a name on its picture's page. |
| The order | Marks go by their most visible cut, its ear and its place, and then by their next cut. Ties keep their written order. Cuts of one shape share an entry in the key, and an entry's cuts rank together, by the largest of them. For each entry and ear, the book's marks whose most visible cut is there make one run, with no others in it. | That cuts which take the same skin share an entry. Choosing its pictures, and printing each run's range beside its ear, which is wider if a mark has two of the pictures. |
| A thin book | Just the named families' marks are chosen, each once, with the order, numbers and twins that they have in the whole book. Choosing every family chooses every mark. A name is refused unless its family has a mark. The key's ranges start and end at chosen marks, and the comparisons have no others. The marks that are found for a row's "more" are just the left-out ones that show the same cuts, each once. | Which near twins and family pages are kept, and the cover. Printing each "more" in its row, and that the two counts add up to the whole book's. When two names match. |
| Left and right | A cut goes on the ear and at the place that its line names. At all other places, a mark has just its relative's cuts, with their terms. In a mirror those all change ears, and otherwise none do. Each ear is given all of its own cuts to list or draw, and none of the other's. | Drawing each ear on its side. |
| Twins | Two marks are twins just when they're the same, are mirror images, or differ by a single cut, in shape or in words. A mark points to all of its twins. Cuts that can't be seen count too, so marks with such cuts can look a single cut apart and not be twins. | Pairing the twins on the page, and the rings. |
| Overlaps | If two of a mark's cuts overlap, every command that does its work prints a warning about that pair, and exits with 1. | The warning's words, and its copy in the pocket pages. |
| Loose skin | No mark has a cut that cuts across the ear by itself, whether it's written or inherited. Two cuts that overlap may still part the ear between them. | The mistake's line and words. |
| Terms | Cuts and marks keep their names. Breaking text into lines keeps every character. | Printing the right name unchanged, and fitting whole names in a running heading. |
| A torn or half-seen ear | Cuts that are the same lie at the same places, so a tear takes both or neither. Each group in the comparisons has just the book's marks that show the same cuts. Every mark in the book is in a group, except on a torn ear's pages if no other looks like it. `compare` keeps just the marks that agree with your report. A true report keeps the owner, whatever is out of sight, so long as each count is of all the cuts you saw that agree with its `--saw`. | Which cuts a name or `?` stands for, that a cut fits wherever the same cut lies, and drawing each group under the right heading. |
| A misread ear | `--near` tries all five kinds of slip, and adds just the marks that fit once one is corrected. No mark is shown twice. They go by number under a heading, and no heading is empty. If your only mistake is about one cut in one `--saw`, counted or not, the owner is shown in two cases. Either the cut was really at a place that `--near` tries, or it was misnamed and `?` would have been right. | That `--near` tries the other edge for a whole edge, and finds the owner after the other slips, or when a wrong `--saw` repeats another. Which heading a mark goes under, and where to look again. |

The proof about relatives relies on no mark being worked out twice, which is checked on every run.

test/district.py covers much of what's only tested. It invents 2,000 marks, with mirrors, overlaps and
families' own terms, and runs the built program on them. It reads back every part of the book after the
cover, and compares each name, number, drawn cut, ring and warning with what a plain model gives. It
does the same for a thin book of three families, and lists the district with every family chosen. It
also misreads some owners' ears, with one slip of each kind, and checks that `--near` shows the owner and
lists and draws just what the model does. test/misreadings.sh tries 100 more on a smaller district, and
40 where every part is counted and one cut has the wrong edge or name. The model's outlines are all convex,
so src/pieces.tests and src/pages/front.tests try those that differ outside the ear, and use the key as a
herder would. The book's pages have been looked at with an SVG renderer, but not yet in a browser or on
paper. The pages of `--near` and of a thin book, and an entry in the key with several pictures, have only
been read back by tests.
