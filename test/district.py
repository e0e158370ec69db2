#!/usr/bin/env python3
"""Draws a large random district with the built program, and checks the spec's rules on the book."""
import collections
import os
import random
import re
import subprocess
import sys
import xml.etree.ElementTree as ElementTree

MARK_COUNT = int(sys.argv[1]) if len(sys.argv) > 1 else 2000

# No two of these can overlap at different places. Each has its own number of corners, so that it
# can be recognized in a drawing.
Shape = collections.namedtuple("Shape", "kind outline corners")
SHAPES = {  # from the most visible to the least
    "Gieška": Shape("tip cut", "-19,0 -9,12 0,18 9,12 19,0", 7),
    "<b>&'sneskie\"": Shape("tip cut", "-20,0 -20,10 20,10 20,0", 6),
    "tjïehkie": Shape("edge cut", "-5,0 0,9 5,0", 5),
    "ra\u0301igi": Shape("hole", "-3,0 0,3 3,0 0,-3", 4),
}
PLACES = ["tip"] + [f"{line} {n}" for line in ("front", "back", "middle") for n in range(1, 6)]
KINDS = {"tip": "tip cut", "front": "edge cut", "back": "edge cut", "middle": "hole"}
Cut = collections.namedtuple("Cut", "side place term")


def random_cut(taken):
    while True:
        side, place = random.choice(["left", "right"]), random.choice(PLACES + ["tip"] * 5)
        if all((cut.side, cut.place) != (side, place) for cut in taken):
            kind = KINDS[place.split()[0]]
            return Cut(side, place, random.choice([t for t in SHAPES if SHAPES[t].kind == kind]))


def invent_district():
    """Returns the description, and each owner's set of cuts."""
    lines = [f"{shape.kind}: {term}\noutline: {shape.outline}" for term, shape in SHAPES.items()]
    marks = {}
    for i in range(MARK_COUNT):
        lines += [f"family: F{i // 10}", f"mark: M{i}"]
        cuts = set()
        if i % 10 > 0:
            relative = f"M{i - random.randint(1, i % 10)}"
            lines.append(f"like: {relative}")
            cuts = set(marks[relative])
            if random.random() < 0.5:
                cut = random.choice(sorted(cuts))
                cuts.remove(cut)
                lines.append(f"remove {cut.side} {cut.place}: {cut.term}")
        for _ in range(1 if cuts else 4):
            cut = random_cut(cuts)
            cuts.add(cut)
            lines.append(f"{cut.side} {cut.place}: {cut.term}")
        marks[f"M{i}"] = cuts
    return "\n".join(lines), marks


def drawn_cuts(picture):
    """Lists the half of the page that each cut lands in, with its number of corners."""
    found = []
    for ear in picture.findall("g"):
        shift, _, scale, _ = map(int, re.findall(r"-?\d+", ear.get("transform")))
        for polygon in ear.iter("polygon"):
            xs = [shift + scale * int(p.split(",")[0]) for p in polygon.get("points").split()]
            assert max(xs) < 0 or min(xs) > 0
            found.append(("left" if xs[0] < 0 else "right", len(xs)))
    return sorted(found)


def read_pocket_pages(book):
    entries = []
    for page in ElementTree.fromstring(book).findall("body/svg[@class='page']"):
        _, corner, *rows, _ = page
        if not "".join(corner.itertext()).startswith("No. "):
            continue
        for element in (element for row in rows for element in row):
            text = element.text or ""
            if element.get("class") == "ears":
                entries[-1]["drawn"] = drawn_cuts(element)
            elif element.get("fill") == "#a31515":
                entries[-1]["twins"].update(re.findall(r"M\d+", text))
            elif label := re.fullmatch(r"(\d+) (M\d+) \(F\d+\)", text):
                assert int(label[1]) == len(entries) + 1
                entries.append({"owner": label[2], "listed": set(), "twins": set()})
            elif element.get("text-anchor") == "middle" and text != "uncut":
                side = "left" if int(element.get("x")) < 450 else "right"
                entries[-1]["listed"].add(Cut(side, *text.split(": ")))
    return entries


def lookup_key(cuts):
    return sorted((list(SHAPES).index(cut.term), cut.side, PLACES.index(cut.place)) for cut in cuts)


def twins_of(owner, marks):
    cuts = marks[owner]
    mirror = {cut._replace(side="left" if cut.side == "right" else "right") for cut in cuts}
    return {
        name
        for name, other in marks.items()
        if name != owner and (other == mirror or (len(cuts - other) <= 1 and len(other - cuts) <= 1))
    }


random.seed(1)
description, marks = invent_district()
with open("district.txt", "w", encoding="utf-8") as file:
    file.write(description)
run = subprocess.run([os.environ["PROGRAM"], "book", "district.txt"], capture_output=True)

copies = collections.Counter(frozenset(cuts) for cuts in marks.values())
same_pairs = sum(n * (n - 1) // 2 for n in copies.values())
warnings = run.stderr.decode().splitlines()
assert len(warnings) == same_pairs and all("looks the same" in line for line in warnings), warnings
assert run.returncode == (1 if same_pairs else 0)

entries = read_pocket_pages(run.stdout)
assert [entry["owner"] for entry in entries] == sorted(marks, key=lambda m: lookup_key(marks[m]))
for entry in entries:
    cuts = marks[entry["owner"]]
    assert entry["listed"] == cuts, entry
    assert entry["drawn"] == sorted((cut.side, SHAPES[cut.term].corners) for cut in cuts), entry
    assert entry["twins"] == twins_of(entry["owner"], marks), entry
