# Reindeer Earmark Pocketbook

At calf marking, Sami herding families know each animal's owner by the cuts in its ears. This program
draws a pocketbook of those marks from the families' written descriptions, in their own words. The book
is arranged for quick lookup, and shows together the marks that are easily confused.

## Make a first book

Build the program, which writes tmp/main.

    $ stet build

Save this description as tmp/giron.txt. It gives the outlines of two cuts, in millimeters, and then two
marks. Ánte's mark is Máret's with one more notch.

    title: Summer marking

    tip cut: gieška
      outline: -19,0 0,27 19,0
    edge cut: biehkki
      outline: -5,0 0,11 5,0

    family: Giron

    mark: Máret
      left tip: gieška
      right back 3: biehkki

    mark: Ánte
      like: Máret
      add right back 4: biehkki

List the marks, to see that they were read as you meant them.

    $ tmp/main list tmp/giron.txt
    1 Máret (Giron)
      left tip: gieška
      right back 3: biehkki
      One cut from 2 Ánte (Giron)
    2 Ánte (Giron)
      left tip: gieška
      right back 3: biehkki
      right back 4: biehkki
      One cut from 1 Máret (Giron)

Then draw the book. The command prints nothing if all is well.

    $ tmp/main book tmp/giron.txt -o tmp/book.html

Open tmp/book.html in a browser. It's one file of A6 pages, which you can read on a phone or print.

- The key leads from an animal's most visible cut to the marks that it could have.
- The pocket pages number and draw every mark, and each mark points to its near twins.
- The near twins are then drawn side by side, with a ring on the cut that tells them apart.
- The comparisons show which marks fit when only one ear is seen, or one is torn.
- The family pages show how each mark comes from a relative's.

A mark points to those that it's `One cut from`, `Looks the same as` or is a `Mirror image of`. Those go
by what's gone from the ears, and not by the terms. It also says `Reads like` if another mark is within one
cut of it once you go by the terms too, however each family draws them.

`tmp/main check tmp/giron.txt` only reports problems. Every command takes several files, so each family
can keep its own, and prints each problem with its file and line. The exit code is 0 if all is well. It's
1 if the work was done, but cuts overlap or two marks look the same. It's 2 if the work couldn't be done,
as after a mistake in a description.

## Describing marks

A description is a UTF-8 text file. [examples/district.txt](examples/district.txt) is a longer one.

    # Blank lines, indentation and lines like this one are ignored.
    title: Summer marking

    # Cuts above the first family in a file are shared by all.
    tip cut: gieška
      outline: -19,0 0,27 19,0
    edge cut: biehkki
      outline: -5,0 0,11 5,0
    hole: ráigi
      outline: -4,0 0,4 4,0 0,-4

    family: Giron

    # The family's own word for a cut, and a cut of its own.
    cut: bihttá
      same as: biehkki
    tip cut: sárggaldat
      outline: -3,0 0,38 3,0

    mark: Máret
      left tip: gieška
      right back 3: bihttá
      note: From her grandmother.

    mark: Ánte
      like: Máret
      change left tip: sárggaldat
      remove right back 3: bihttá
      add right middle 4: ráigi

    # Máret's mark with the ears exchanged.
    mark: Risten
      mirror of: Máret

**Places.** Each ear, the animal's own `left` or `right`, has a `tip`, and five places along its `front`
edge, its `back` edge and its `middle`. They're 15 mm apart, and 1 is nearest the tip. Holes go in the
middle.

**Outlines.** An outline is the path of the knife, as points in millimeters, on an ear that's 120 long
and 56 wide. A tip cut or an edge cut starts and ends at depth 0. It may run outside the ear, so
`-20,0 -20,10 20,10 20,0` takes 10 mm straight off the tip. But it can't cut across the ear, and leave
some skin that's no longer joined to the head. That's a mistake at the line that puts it in a mark.

| For | A point's first number | Its second |
|-|-|-|
| `tip cut` | toward the front edge | depth from the tip |
| `edge cut` | toward the tip | depth from the edge |
| `hole` | toward the tip | toward the front edge |

Cuts that take the same skin are the same cut, however they're drawn outside the ear. Otherwise they're the
same only if they lie within 1.5 mm of each other, or a chain of such cuts joins them.

**Names.** A name means the family's own cut or mark, or else a shared one, or else the only one that
there is. To choose another family's, write `Máret (Giron)`. The name of a family, a mark or a cut matches
whatever its case, and any run of spaces or no-break spaces matches any other. Accents count.

## A thin book for a few families

`book` and `list` take `--family NAME`, which may be repeated, and then cover only those families' marks.

    tmp/main book examples/district.txt --family Giron --family Čuonjá -o tmp/thin.html

Each mark keeps its number from the whole book, so the numbers may have gaps. The cover counts the chosen
marks and names their families. The key's ranges, the near twins and the comparisons go by the chosen marks
alone, so a stray from another family needs the whole book, or `compare`. If marks that are left out fit a
row of the comparisons too, it says how many, as in `1 more in the whole book`. A chosen mark still points
to all of its twins, and names its relative, even if they're left out.

Give all the descriptions, as usual. They're all read, and all their problems are reported. If a family
is unknown, or has no marks, nothing is listed or written, and the exit code is 2.

## Whose calf is it?

`compare` lists the marks that fit what you made out on an animal, or draws them if you add `-o FILE`.

    $ tmp/main compare tmp/giron.txt --saw "1 right back: biehkki" --clear right
    1 mark fits.
    1 Máret (Giron)
      left tip: gieška
      right back 3: biehkki
      One cut from 2 Ánte (Giron)

Give `--saw` for each cut that you saw, and `--clear` for each part that you're sure has no other cuts. A
part can be as wide as `left` or `left back`, or as narrow as `left back 3`. A cut that lies wholly in skin
that's cut away can't be seen, so `--clear` doesn't expect it, and nor do the book's comparisons.

Write `?` for a cut that you couldn't name, as in `left back: ?`. A count from 1 to 9 may come first, as
in `2 left back: biehkki`. A mark then needs at least that many such cuts. In the parts that are clear it
may have no more, apart from those that agree with another `--saw`.

### If you may have misread the ear

`compare` trusts every word. With `--near`, it goes on to the marks that would fit if you made one slip:
you misplaced a `--saw`, exchanged the ears, took one cut for another, missed a cut, or saw one too many.
A `--saw` that counts several cuts may be misplaced whole, or by one cut alone.

Each mark is shown once, with its own left and right. The last line names up to three parts that best
tell those marks apart. With `-o FILE`, all of that is drawn.

    $ tmp/main compare examples/district.txt --saw "right tip: gieška" --saw "2 right back: ?" \
        --clear right --near
    0 marks fit.
    If the ears were exchanged:
    3 Ánte (Giron)
      left tip: gieška
      left back 3: biehkki
      left back 4: biehkki
      right tip: sárggaldat
      right front 3: vanja
      One cut from 2 Máret (Giron), 4 Ánte Niillas (Giron)
    If "right tip: gieška" was another cut:
    10 Iŋgá (Njukča)
      left middle 3: ráigi
      right tip: skivdnji
      right back 2: bihttá
      right back 3: bihttá
      Mirror image of 9 Elle (Njukča)
    Look again at left tip, left back, left middle.

## Limits, and what to do about them

The program goes by the cuts as they're described, which isn't always how they look on the animal. Where
the two differ, it can miss a twin, or `compare` can rule out the real owner.

- **An outline with two notches is one cut.** It doesn't match the same two notches when another family
  writes them apart, and a count of two rules out its owner. Write two notches on two lines, each at its
  own place.
- **A notch that's drawn off center usually counts as one that has moved.** Center each outline on its
  place: write `-5,0 0,11 5,0`, and not `0,0 5,11 10,0`.
- **A hole that's drawn through the edge isn't found on that edge,** unless some edge cut takes the same
  skin. Describe it as an edge cut. Until it is, report it by the ear alone, as in `--saw "left: ?"`.
- **Cuts that no mark has can still chain two others into one.** If notches of 6, 7, 8 and 9 mm deep are
  all defined, a mark with the first looks the same as one with the last. Delete the cuts that nobody uses.
- **Cuts that can't be seen count for twins.** Marks with such cuts can look a single cut apart, and not
  point to each other. Each such cut is reported as an overlap, so take it out of the mark.
- **A cut is still expected in a tip that two overlapping cuts part from the ear.** The overlap is reported,
  so describe what's gone as one cut. Until then, give `--clear` only for the places that the ear still has.
- **`remove` needs the family named, if two families draw its term differently.** Otherwise it means your
  own family's cut, and says that there's none to remove. Write `remove left back 3: biehkki (Giron)`.
- **A cut that only grazes the ear counts in full,** even if it's too small to see, and there's no warning.
  Look at each new mark's picture, and redraw or remove a cut that doesn't show. With `--near`, `compare`
  takes such a cut for one that you missed.
- **A torn ear loses the whole of a deep tip cut.** The torn ear's pages leave out a slit that runs past
  the tear. If you can see what's left of one, use `compare` with `--saw "left tip: NAME"`.
- **A mistake that's in two `--saw` is two slips,** so `--near` may miss the owner. Tell of each cut in just
  one `--saw`.
- **Nobody has yet seen the book in a browser or on paper.** Its pages have been looked at with an SVG
  renderer, apart from those of `--near`, those of a thin book, and an entry in the key with several
  pictures, which only tests have read. Print a few pages before you print a whole book.

## What's proved

The proofs start once the descriptions and options have been read, and their names looked up. Nearly all
of them stop before anything is listed or drawn. They cover the runs that finish, and don't say that good
input is accepted. They also trust the program's geometry, and go by the cuts as they're described.

**Each mark appears once.** It's in the main sequence exactly once, and breaking that into pages loses,
repeats and reorders nothing.

**The marks are in order.**
- They go by their most visible cut, its ear (left first) and its place, and then by their next cut in
  the same way. Marks that tie keep their written order.
- Cuts of one shape share an entry in the key. An entry's cuts rank together, by the largest of them.
- For each entry and ear, the book's marks whose most visible cut is there make one run, with no others
  in it.

**Left and right aren't swapped.**
- A cut goes on the ear and at the place that its line names.
- At all other places, a mark has just its relative's cuts, with their terms. In a mirror those all change
  ears, and otherwise none do. This relies on no mark being worked out twice, which is checked on every run.
- Each of a mark's ears is given all of its own cuts to list or draw, and none of the other's.

**Twins point to each other.** Two marks are twins just when they're the same, are mirror images, or differ
by a single cut, on the ear or in words. A mark points to all of its twins.

**Overlaps are reported.** If two of a mark's cuts overlap, every command that does its work prints a
warning about that pair, and exits with 1.

**No single cut leaves loose skin,** whether it's written or inherited. Two cuts that overlap may still
part the ear between them.

**Terms are kept.** Cuts and marks keep their names, and breaking text into lines keeps every character.

**A torn or half-seen ear keeps its owner.**
- Cuts that are the same lie at the same places, so a tear takes both or neither.
- Each group in the comparisons has just the book's marks that show the same cuts. Every mark in the book
  is in a group, except on a torn ear's pages if no other looks like it.
- `compare` keeps just the marks that agree with your report. A true report keeps the owner, whatever is
  out of sight, so long as each count is of all the cuts you saw that agree with its `--saw`.

**`--near` corrects one slip.**
- It tries all five kinds, and adds just the marks that fit once one is corrected.
- No mark is shown twice. Marks go by number under a heading, and no heading is empty.
- If your only mistake is about one cut in one `--saw`, counted or not, the owner is shown in two cases.
  Either the cut was really at a place that `--near` tries, or it was misnamed and `?` would have been right.

**A thin book has just the chosen families.**
- Each of their marks is chosen once, with the order, number and twins that it has in the whole book.
- Choosing every family chooses every mark, and a name is refused unless its family has a mark.
- The key's runs start and end at chosen marks, and the comparisons have no others.
- The marks that are found for a row's "more" are just the left-out ones that show the same cuts, each once.

## What's only tested

- **Reading** is only tested. That includes when two names match, which cuts a name stands for in
  `compare`, and the line and the words of each mistake.
- **Geometry** is only tested. That's a cut's area and where it lies, whether two cuts are the same, and
  whether one meets another, hides it or leaves loose skin. So it's only tested that cuts which take the
  same skin share an entry in the key, and that a cut fits wherever the same cut lies.
- **Printing and drawing** are only tested. Tests check that each ear is drawn on its own side, and that each
  name is printed unchanged, on its picture's page. They also check the running headings, the pairs of near
  twins and their rings, the headings of the comparisons, and each warning, which for an overlap is printed
  in the pocket pages too.
- **The key's pictures** are only tested, and so is the range beside each ear, which is wider than the run
  if a mark has two of the pictures.
- **The rest of `--near`** is only tested. Tests check that it tries the other edge for a whole edge, and
  finds the owner after the other slips, or when a wrong `--saw` repeats another. They also check which
  heading a mark goes under, and where to look again.
- **The rest of a thin book** is only tested. That's its cover, which near twins and family pages it keeps,
  and that each "more" is printed in its row and adds up to the whole book's count.

`stet prove --thorough` runs the proofs, and `stet test --thorough --scripts` runs the tests. Each module's
tests are beside it, and those of the whole command are in src/main.tests and src/commands/.

test/district.py invents 2,000 marks, with mirrors, overlaps and families' own terms, and runs the built
program on them. It reads back every part of the book after the cover, and compares each name, number,
drawn cut, ring and warning with what a plain model gives. It does the same for a thin book, and for
`--near` after one slip of each kind. test/misreadings.sh tries 140 more misreadings on a smaller district.
The model's outlines are all convex, so src/sameness.tests and src/pages/front.tests try those that differ
outside the ear.

If you're going to change the code, read [NOTES.md](NOTES.md) for the rules, and the top of
[src/sameness.stet](src/sameness.stet) for the words that it uses.
