#!/usr/bin/env python3
"""Draws a large random district with the built program, and checks the spec's rules on the book."""
import itertools
import os
import random
import subprocess
import sys

import model
import pages

MARK_COUNT = int(sys.argv[1]) if len(sys.argv) > 1 else 2000
SEED = int(sys.argv[2]) if len(sys.argv) > 2 else 1


def run(command, *options):
    arguments = [os.environ["PROGRAM"], command, "district.txt", *options]
    return subprocess.run(arguments, capture_output=True, encoding="utf-8")


def expect_same(found, expected):
    for one, other in itertools.zip_longest(found, expected):
        assert one == other, f"\nfound    {one}\nexpected {other}"


def entry(texts, pictures):
    """Takes a list of paragraphs for each style and column."""
    return pages.Entry({key: " ".join(text) for key, text in texts.items() if text}, pictures)


def picture(column, cuts):
    drawn = sorted((cut.side, ear.polygon(cut.place, cut.term)) for cut in cuts)
    return pages.Picture(column, drawn, [], {})


def cut_lists(mark):
    texts = {}
    for side in model.SIDES:
        texts["body", side] = [f"{cut.place}: {cut.term.name}" for cut in mark.in_ear(side)]
        texts["quiet", side] = [] if mark.in_ear(side) else ["uncut"]
    return texts


def overlaps(mark):
    pairs = itertools.combinations(mark.cuts, 2)
    return [f"{first} overlaps {second}" for first, second in pairs if ear.overlap(first, second)]


def pointers(mark):
    labels = {}
    for twin in district.twins[mark]:
        labels.setdefault(model.likeness(mark, twin), []).append(twin.label())
    return [f"{likeness} {', '.join(names)}" for likeness, names in labels.items()]


def run_title(mark):
    look, side, _ = min(mark.pattern)
    names = dict.fromkeys(term.name for term in district.terms if term.look == look)
    return f"{side.title()} ear: {' / '.join(names)}"


def number_range(first, last):
    return f"No. {first}" if first == last else f"No. {first}–{last}"


def check_warnings(result):
    expected = []
    for mark in district.marks:
        messages = overlaps(mark) + [
            f"this mark looks the same as {twin}"
            for twin in district.twins[mark]
            if twin.line < mark.line and twin.pattern == mark.pattern
        ]
        expected += [f"district.txt:{mark.line}: {mark}: {message}" for message in messages]
    expect_same(result.stderr.splitlines(), expected)
    assert result.returncode == (1 if expected else 0)


def pocket_entry(mark, band):
    texts = {
        ("band", "whole"): band,
        ("name", "whole"): [mark.label()],
        ("alert", "whole"): overlaps(mark),
        ("pointer", "whole"): pointers(mark),
    }
    return entry(texts | cut_lists(mark), [picture("whole", mark.cuts)])


def check_pocket_pages(part):
    expected = []
    for title, marks in itertools.groupby(district.sequence, run_title):
        expected += [pocket_entry(mark, [] if i else [title]) for i, mark in enumerate(marks)]
    expect_same(pages.read_entries(part), expected)

    done = 0
    for page in part:
        rules = [element.get("fill") == "#bbb" for element in page.elements]
        first, done = done + 1, done + sum(rules)
        assert page.corner == number_range(first, done if rules[-1] else done + 1), page.corner
        assert page.heading == run_title(district.sequence[first - 1]), page.heading


def check_variety():
    """A district without these would pass, and show nothing."""
    marks = district.marks
    likenesses = {model.likeness(mark, twin) for mark in marks for twin in district.twins[mark]}
    assert len(likenesses) == 3
    assert 0.1 < sum(bool(overlaps(mark)) for mark in marks) / len(marks) < 0.9
    assert any(cut.term.family not in (None, mark.family) for mark in marks for cut in mark.cuts)


random.seed(SEED)
district = model.District(MARK_COUNT)
with open("district.txt", "w", encoding="utf-8") as file:
    file.write("\n".join(district.lines))

drawn = run("book")
assert drawn.stdout, drawn.stderr
book = pages.Book(drawn.stdout)
ear = model.Ear(book.ear)

check_variety()
check_warnings(drawn)
check_pocket_pages(book.parts["Pocket pages"])
