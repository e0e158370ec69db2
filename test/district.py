#!/usr/bin/env python3
"""Draws a large random district with the built program, and checks the spec's rules on the book."""
import argparse
import collections
import dataclasses
import itertools
import math
import os
import random
import subprocess

import model
import pages
import sightings


def run(command, *options):
    arguments = [os.environ["PROGRAM"], command, "district.txt", *options]
    return subprocess.run(arguments, capture_output=True, encoding="utf-8")


def expect_same(found, expected):
    for one, other in itertools.zip_longest(found, expected):
        assert one == other, f"\nfound    {one}\nexpected {other}"


def entry(texts, pictures):
    """Takes a list of paragraphs for each style and column."""
    return pages.Entry({key: " ".join(text) for key, text in texts.items() if text}, pictures)


@dataclasses.dataclass
class RingAround:
    """Equals any ring that's in the cut's ear, and 3 to 4 mm clear of it at the nearest point."""

    side: str
    corners: list

    def __eq__(self, ring):
        side, x, y, radius = ring
        reach = max(math.dist((x, y), point) for point in self.corners)
        return side == self.side and 30 < radius - reach < 40


def picture(ear, column, cuts, ringed=(), veils=()):
    drawn = sorted((cut.side, ear.polygon(cut.place, cut.term)) for cut in cuts)
    ringed = sorted(ringed, key=lambda cut: (cut.side, model.PLACES.index(cut.place)))
    rings = [RingAround(cut.side, ear.piece(cut.place, cut.term)) for cut in ringed]
    return pages.Picture(column, drawn, rings, dict(veils))


def read_chapter(part, title):
    """Returns the entries, without the heading and the introduction that open the first."""
    if not part:
        return []
    assert all(page.heading == title for page in part)
    heading, *rest = part[0].elements
    assert heading.text == title
    rest = itertools.dropwhile(pages.is_introduction, rest)
    return pages.read_entries([part[0]._replace(elements=list(rest))] + part[1:])


def missing_from(cuts, others):
    return [cut for cut in cuts if all(cut.gap() != other.gap() for other in others)]


def cut_lists(mark):
    texts = {}
    for side in model.SIDES:
        texts["body", side] = [f"{cut.place}: {cut.term.name}" for cut in mark.in_ear(side)]
        texts["quiet", side] = [] if mark.in_ear(side) else ["uncut"]
    return texts


def overlaps(ear, mark):
    pairs = itertools.combinations(mark.cuts, 2)
    return [f"{first} overlaps {second}" for first, second in pairs if ear.overlap(first, second)]


def pointers(district, mark):
    labels = {}
    for twin in district.twins[mark]:
        labels.setdefault(model.likeness(mark, twin), []).append(twin.label())
    return [f"{likeness} {', '.join(names)}" for likeness, names in labels.items()]


def run_title(district, mark):
    look, side, _ = min(mark.pattern)
    names = dict.fromkeys(term.name for term in district.terms if term.look == look)
    return f"{side.title()} ear: {' / '.join(names)}"


def number_range(first, last):
    return f"No. {first}" if first == last else f"No. {first}–{last}"


def check_warnings(district, ear, result):
    expected = []
    for mark in district.marks:
        messages = overlaps(ear, mark) + [
            f"this mark looks the same as {twin}"
            for twin in district.twins[mark]
            if twin.line < mark.line and twin.gaps == mark.gaps
        ]
        expected += [f"district.txt:{mark.line}: {mark}: {message}" for message in messages]
    expect_same(result.stderr.splitlines(), expected)
    assert result.returncode == (1 if expected else 0)


def pocket_entry(district, ear, mark, band):
    texts = {
        ("band", "whole"): band,
        ("name", "whole"): [mark.label()],
        ("alert", "whole"): overlaps(ear, mark),
        ("pointer", "whole"): pointers(district, mark),
    }
    return entry(texts | cut_lists(mark), [picture(ear, "whole", mark.cuts)])


def pocket_entries(district, ear, marks, band):
    """The band goes above the first mark alone."""
    return [pocket_entry(district, ear, mark, [] if i else band) for i, mark in enumerate(marks)]


def check_running_heading(page, title):
    """Only the wide notch has a name that can't fit alone."""
    names = title.split(" / ")
    choices = [title] + [f"{' / '.join(names[:count])} …" for count in range(1, len(names))]
    assert page.heading in choices, page.heading
    assert (page.heading_size == 25) == (model.WIDE_NOTCH.name not in names[0]), page.heading


def check_pocket_pages(district, ear, part, sequence):
    expected = []
    for title, marks in itertools.groupby(sequence, lambda mark: run_title(district, mark)):
        expected += pocket_entries(district, ear, marks, [title])
    expect_same(pages.read_entries(part), expected)

    done = 0
    for page in part:
        rules = [pages.is_rule(element) for element in page.elements]
        first, done = sequence[done], done + sum(rules)
        last = sequence[done - 1 if rules[-1] else done]
        assert page.corner == number_range(first.number, last.number), page.corner
        check_running_heading(page, run_title(district, first))


def check_key(district, ear, part, sequence):
    expected = []
    for look in sorted({term.look for term in district.terms}):
        terms = [term for term in district.terms if term.look == look]
        names = [f"{term.name} ({term.family})" if term.family else term.name for term in terms]
        texts = {("body", "whole"): [" / ".join(names)]}
        for side in model.SIDES:
            # The way to use the key: the first cut that the animal has, left ear first.
            numbers = [m.number for m in sequence if min(m.pattern)[:2] == (look, side)]
            if numbers:
                in_range = [m.number for m in sequence if numbers[0] <= m.number <= numbers[-1]]
                assert numbers == in_range
                texts["label", side] = [number_range(numbers[0], numbers[-1])]

        place = {"tip cut": "tip", "edge cut": "front 3", "hole": "middle 3"}[terms[0].kind]
        cuts = [model.Cut(side, place, terms[0]) for side in model.SIDES]
        expected.append(entry(texts, [picture(ear, "whole", cuts)]))
    expect_same(read_chapter(part, "Find a mark"), expected)


def twins_entry(ear, first, second):
    texts, pictures = {}, []
    for column, mark, twin in ("left", first, second), ("right", second, first):
        likeness = model.likeness(mark, twin)
        telling = missing_from(mark.cuts, twin.cuts) if likeness != "Mirror image of" else []
        captions = {
            "Looks the same as": "looks the same",
            "Mirror image of": "mirror image",
            "Reads like": "reads alike",
            "One cut from": str(telling[0]) if telling else "without that cut",
        }
        texts["label", column], texts["pointer", column] = [mark.label()], [captions[likeness]]
        pictures.append(picture(ear, column, mark.cuts, telling))
    return entry(texts, pictures)


def check_near_twins(district, ear, part, sequence):
    covered = set(sequence)
    pairs = [(mark, twin) for mark in sequence for twin in district.twins[mark] if twin in covered]
    expected = [twins_entry(ear, mark, twin) for mark, twin in pairs if mark.number < twin.number]
    expect_same(read_chapter(part, "Near twins"), expected)


def check_comparison(district, ear, part, sequence, title, side, reach):
    """`reach` is how much of one ear is left to see, from the head."""

    def shown(mark):
        return [cut for cut in ear.traces(mark) if cut.side != side or ear.shows(cut, reach)]

    def gaps(mark):
        return frozenset(cut.gap() for cut in shown(mark))

    groups = {}
    for mark in sequence:
        groups.setdefault(gaps(mark), []).append(mark)
    in_whole_book = collections.Counter(map(gaps, district.sequence))

    expected = []
    for marks in sorted(groups.values(), key=lambda ms: sorted({c.seen() for c in shown(ms[0])})):
        if len(marks) > 1 or reach == 0:
            count = f"{len(marks)} marks fit" if len(marks) > 1 else "1 mark fits"
            texts = {("quiet", "left"): [count], ("label", "right"): [m.label() for m in marks]}
            more = in_whole_book[gaps(marks[0])] - len(marks)
            texts["pointer", "left"] = [f"{more} more in the whole book"] if more else []
            seen = picture(ear, "left", shown(marks[0]), veils={side: reach})
            expected.append(entry(texts, [seen] + [picture(ear, "right", m.cuts) for m in marks]))
    expect_same(read_chapter(part, title), expected)


def family_entry(ear, mark):
    texts, new_cuts = {("name", "whole"): [f"{mark.number} {mark.owner}"]}, []
    if mark.relative:
        new_cuts = missing_from(mark.cuts, mark.inherited())
        clauses = [f"{'Mirror of' if mark.is_mirrored else 'Like'} {mark.relative.label()}"]
        clauses += [f"with {cut}" for cut in new_cuts]
        clauses += [f"without {cut}" for cut in missing_from(mark.inherited(), mark.cuts)]
        texts["pointer", "whole"] = [", ".join(clauses)]
    return entry(texts | cut_lists(mark), [picture(ear, "whole", mark.cuts, new_cuts)])


def ancestry(mark):
    return (ancestry(mark.relative) if mark.relative else []) + [mark.line]


def check_family_pages(ear, part, sequence):
    chapters = [list(own) for _, own in itertools.groupby(part, lambda page: page.heading)]
    families = itertools.groupby(sorted(sequence, key=lambda m: m.line), lambda mark: mark.family)
    for chapter, (family, marks) in zip(chapters, families, strict=True):
        expected = [family_entry(ear, mark) for mark in sorted(marks, key=ancestry)]
        expect_same(read_chapter(chapter, family), expected)


def check_parts(district, ear, book, sequence):
    """`sequence` has the marks that the book should cover. An empty part is left out of it."""
    parts = dict(book.parts)
    check_key(district, ear, parts.pop("Find a mark"), sequence)
    check_pocket_pages(district, ear, parts.pop("Pocket pages"), sequence)
    check_near_twins(district, ear, parts.pop("Near twins", []), sequence)
    for title, side, reach in [
        ("Only the left ear seen", "right", 0),
        ("Only the right ear seen", "left", 0),
        ("Left ear torn", "left", model.TEAR),
        ("Right ear torn", "right", model.TEAR),
    ]:
        check_comparison(district, ear, parts.pop(title, []), sequence, title, side, reach)
    check_family_pages(ear, parts.pop("Family pages"), sequence)
    assert not parts, "every part is read back"


def listing(district, marks):
    lines = []
    for mark in marks:
        cuts = [cut for side in model.SIDES for cut in mark.in_ear(side)]
        lines += [mark.label()] + [f"  {cut.side} {cut.place}: {cut.term.name}" for cut in cuts]
        lines += [f"  {pointer}" for pointer in pointers(district, mark)]
    return lines


def check_list(district, ear, sequence, *options):
    listed = run("list", *options)
    check_warnings(district, ear, listed)
    expect_same(listed.stdout.splitlines(), listing(district, sequence))


def check_thin_book(district, ear):
    """Neighbors share relatives, so two of the chosen families are next to each other."""
    families = list(dict.fromkeys(mark.family for mark in district.marks))
    first, second = sorted(random.sample(range(len(families) - 2), 2))
    chosen = [families[first], families[second + 1], families[second + 2]]
    sequence = [mark for mark in district.sequence if mark.family in chosen]
    assert any(twin.family not in chosen for mark in sequence for twin in district.twins[mark])
    assert any(mark.relative and mark.relative.family not in chosen for mark in sequence)

    # The order, the case and a repeat mustn't matter.
    typed = chosen[2].upper(), chosen[1], chosen[0], chosen[1].lower()
    options = [f"--family={name}" for name in typed]
    drawn = run("book", *options)
    check_warnings(district, ear, drawn)
    thin = pages.Book(drawn.stdout)
    assert thin.cover[1:3] == [f"{len(sequence)} marks", ", ".join(chosen)], thin.cover
    check_parts(district, ear, thin, sequence)
    check_list(district, ear, sequence, *options)
    every_family = [f"--family={name}" for name in reversed(families)]
    check_list(district, ear, district.sequence, *every_family)


def check_compare(district, ear, owner, torn):
    """Reports what's left of the owner's mark once one ear is torn."""
    whole = "left" if torn == "right" else "right"
    clear = [whole] + [f"{torn} {place}" for place in model.INNER_PLACES]
    seen = [cut for cut in ear.traces(owner) if cut.side == whole or ear.shows(cut, model.TEAR)]
    saw = [f"{cut.side} {cut.place.split()[0]}: {cut.term.name}" for cut in seen]
    options = [f"--clear={part}" for part in clear] + [f"--saw={cut}" for cut in saw]
    count, *lines = run("compare", *options).stdout.splitlines()
    found = [district.sequence[int(line.split()[0]) - 1] for line in lines if line[0] != " "]
    assert owner in found and len(found) == int(count.split()[0]) < len(district.marks), options
    expect_same(lines, listing(district, found))


def check_near(district, ear, judge, kind, is_drawn):
    """Misreads some owner's ears, with one slip of this kind."""
    report = None
    while not report:
        owner = random.choice(district.marks)
        report = judge.misread(owner, kind)
    saws, clear = report
    options = ["--near"] + [f"--saw={saw}" for saw in saws] + [f"--clear={part}" for part in clear]
    sections = judge.sections(saws, clear)
    assert any(owner in marks for marks in sections.values()), (owner.label(), options)

    lines = ["1 mark fits." if len(sections[None]) == 1 else f"{len(sections[None])} marks fit."]
    entries = [entry({}, [])]  # A rule comes before the first mark.
    for heading, marks in sections.items():
        band = [heading] if heading else []
        lines += band + listing(district, marks)
        entries += pocket_entries(district, ear, marks, band)
    closing = judge.closing(sections)
    listed = run("compare", *options)
    check_warnings(district, ear, listed)
    expect_same(listed.stdout.splitlines(), lines + closing)
    if is_drawn:
        check_warnings(district, ear, run("compare", *options, "-o", "near.html"))
        with open("near.html", encoding="utf-8") as file:
            part, ending = pages.read_answer(file.read())
        expect_same(read_chapter(part, "Whose could it be?"), entries)
        assert ending == " ".join(closing), ending


def check_variety(district, ear):
    """A district without these would pass, and show nothing."""
    marks = district.marks
    likenesses = {model.likeness(mark, twin) for mark in marks for twin in district.twins[mark]}
    assert len(likenesses) == 4
    assert 0.1 < sum(bool(overlaps(ear, mark)) for mark in marks) / len(marks) < 0.9
    assert any(ear.traces(mark) != mark.cuts for mark in marks)
    assert any(cut.term.family not in (None, mark.family) for mark in marks for cut in mark.cuts)


def check_torn_ears(district, ear):
    """Tries any owner, and the two kinds that are likeliest to be ruled out by mistake."""
    for torn in model.SIDES:
        # It's described at a place that's left, but lies in the part that's torn off.
        torn_off = model.Cut(torn, "middle 3", model.OFF_CENTER)
        with_that_hole = next(mark for mark in district.marks if torn_off in mark.cuts)
        with_hidden_cut = next(mark for mark in district.marks if ear.traces(mark) != mark.cuts)
        for owner in with_that_hole, random.choice(district.marks), with_hidden_cut:
            check_compare(district, ear, owner, torn)


def check_misreadings(district, ear, slips, wrong_cuts):
    """Only the first of each kind is drawn too, since reading pages back is slow."""
    judge = sightings.Judge(district, ear)
    tries = dict.fromkeys(sightings.SLIPS, slips) | dict.fromkeys(sightings.WRONG_CUTS, wrong_cuts)
    for kind, count in tries.items():
        for i in range(count):
            check_near(district, ear, judge, kind, is_drawn=i == 0)


def read_options():
    parser = argparse.ArgumentParser(description=__doc__)
    parser.add_argument("--marks", type=int, default=2000, help="how many the district has")
    parser.add_argument("--seed", type=int, default=1, help="chooses the district and the reports")
    parser.add_argument("--slips", type=int, default=1, help="misreadings with each kind of slip")
    parser.add_argument(
        "--wrong-cuts", type=int, default=0, help="counted reports with each way to mistake one cut"
    )
    return parser.parse_args()


def main():
    options = read_options()
    random.seed(options.seed)
    district = model.District(options.marks)
    with open("district.txt", "w", encoding="utf-8") as file:
        file.write("\n".join(district.lines))

    drawn = run("book")
    assert drawn.stdout, drawn.stderr
    book = pages.Book(drawn.stdout)
    ear = model.Ear(book.ear)  # The ear's border is all that the model takes from the program.

    check_variety(district, ear)
    check_warnings(district, ear, drawn)
    check_parts(district, ear, book, district.sequence)
    check_list(district, ear, district.sequence)
    check_torn_ears(district, ear)
    check_misreadings(district, ear, options.slips, options.wrong_cuts)
    check_thin_book(district, ear)


if __name__ == "__main__":
    main()
