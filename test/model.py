"""Invents a district, and works out slowly what the spec's rules say about it."""
import collections
import dataclasses
import fractions
import functools
import math
import random
import unicodedata

SIDES = ["left", "right"]
PLACES = ["tip"] + [f"{line} {n}" for line in ("front", "back", "middle") for n in range(1, 6)]
KINDS = {"tip": "tip cut", "front": "edge cut", "back": "edge cut", "middle": "hole"}
SPACING = 15  # millimeters between places
TEAR = 675  # tenths of a millimeter from the head, halfway between places 2 and 3
INNER_PLACES = [place for place in PLACES if place.endswith(("3", "4", "5"))]  # left by a tear

# Terms have one look if they share an entry in the key, and look 0 is the most visible. Here a look
# has just one shape. Every outline is convex, for `clip`, and some are lopsided, so that a drawing
# that's turned over is noticed.
#
# A hole may be drawn off center. `offsets` says how many millimeters toward the tip its center is,
# in each drawing that counts as that same hole.
Term = collections.namedtuple("Term", "name look kind outline offsets family", defaults=[(0,), None])
OFF_CENTER = Term("doaresráigi", 4, "hole", "11,0 13,2 15,0 13,-2", (13,))  # nearer the next place
WIDE_NOTCH = Term("stuorra  vanja: ČĐŊŠŦŽ ja guhkes namma #2", 1, "edge cut", "-12,0 -7,11 7,11 12,0")
DEEP_NOTCH = Term("Tjiehkie", 3, "edge cut", "-5,0 2,10 5,0")
SHARED_TERMS = [
    Term("tjïehkie", 3, "edge cut", "-5,0 2,9 5,0"),
    Term("Gieška", 0, "tip cut", "-19,0 -9,18 3,27 12,18 19,0"),
    Term("ra\u0301igi", 4, "hole", "-3,0 1,3 3,0 0,-2"),
    Term("<b>&'sneskie\"", 2, "tip cut", "-20,0 -20,10 20,10 20,0"),
    WIDE_NOTCH,
    DEEP_NOTCH,
    OFF_CENTER,
    Term("báldaráigi", 4, "hole", "12,0 16,3 18,0 15,-2", (15,)),  # ráigi, one place over
    # One hole, drawn on either side of halfway to the next place.
    Term("gaskaráigi", 4, "hole", "5,0 7,2 9,0 7,-2", (7, 8)),
    Term("gaskkaráigi", 4, "hole", "6,0 8,2 10,0 8,-2", (7, 8)),
]


def name_key(name):
    """Names match if they have the same key."""
    return unicodedata.normalize("NFC", " ".join(name.lower().split()))


class Cut(collections.namedtuple("Cut", "side place term")):
    def seen(self):
        """What a herder sees of it, in the order that it counts for looking a mark up."""
        return (self.term.look, self.side, PLACES.index(self.place))

    def gap(self):
        """What's gone from the ear, from whichever place it was described."""
        look, side, place = self.seen()  # It's known by where its first drawing is, in millimeters.
        return (look, side, SPACING * place - min(self.term.offsets))

    @functools.cache
    def lies_at(self):
        """The place that's nearest its center, for each of its drawings."""
        if self.place == "tip":
            return ["tip"]
        line, station = self.place.split()
        nearest = [int(station) - round(offset / SPACING) for offset in self.term.offsets]
        return [f"{line} {max(each, 1)}" for each in nearest]

    @functools.cache
    def words(self):
        return (self.side, self.place, name_key(self.term.name))

    def mirrored(self):
        return self._replace(side="left" if self.side == "right" else "right")

    def __str__(self):
        return f"{self.term.name} at {self.side} {self.place}"


@dataclasses.dataclass(eq=False)
class Mark:
    owner: str
    family: str
    line: int
    cuts: list = dataclasses.field(default_factory=list)
    relative: "Mark" = None
    is_mirrored: bool = False
    number: int = None

    def __str__(self):
        return f"{self.owner} ({self.family})"

    def label(self):
        return f"{self.number} {self}"

    def inherited(self):
        return [cut.mirrored() if self.is_mirrored else cut for cut in self.relative.cuts]

    def in_ear(self, side):
        own = [cut for cut in self.cuts if cut.side == side]
        return sorted(own, key=lambda cut: PLACES.index(cut.place))

    @functools.cached_property
    def pattern(self):
        return frozenset(cut.seen() for cut in self.cuts)

    @functools.cached_property
    def gaps(self):
        return frozenset(cut.gap() for cut in self.cuts)

    @functools.cached_property
    def mirrored_gaps(self):
        return frozenset(cut.mirrored().gap() for cut in self.cuts)

    @functools.cached_property
    def words(self):
        return frozenset(cut.words() for cut in self.cuts)

    def unmatched_in(self, other):
        shared = self.words & other.words
        worded_alike = {cut.gap() for cut in self.cuts if cut.words() in shared} if shared else set()
        return self.gaps - other.gaps - worded_alike


def likeness(first, second):
    if first.gaps == second.gaps:
        return "Looks the same as"
    if len(first.gaps - second.gaps) <= 1 and len(second.gaps - first.gaps) <= 1:
        return "One cut from"
    if first.gaps == second.mirrored_gaps:
        return "Mirror image of"
    if len(first.unmatched_in(second)) <= 1 and len(second.unmatched_in(first)) <= 1:
        return "Reads like"
    return None


class District:
    """`marks` is in written order, and `sequence` in the book's."""

    def __init__(self, mark_count):
        self.lines, self.marks, self.terms = [], [], list(SHARED_TERMS)
        for term in SHARED_TERMS:
            self.lines += [f"{term.kind}: {term.name}", f"outline: {term.outline}"]
        for first in range(0, mark_count, 10):
            self.add_family(f"Sohka{first // 10}", range(first, min(first + 10, mark_count)))

        self.sequence = sorted(self.marks, key=lambda mark: sorted(mark.pattern))
        for number, mark in enumerate(self.sequence, 1):
            mark.number = number
        self.twins = {
            mark: [other for other in self.sequence if other is not mark and likeness(mark, other)]
            for mark in self.marks
        }

    def add_family(self, family, numbers):
        self.lines.append(f"family: {family}")
        terms = list(SHARED_TERMS)
        if random.random() < 0.1:  # Families use this one word for different cuts.
            original = random.choice(SHARED_TERMS)
            self.lines += ["cut: bihttá", f"same as: {original.name}"]
            terms.append(original._replace(name="bihttá", family=family))
            self.terms.append(terms[-1])
        elif random.random() < 0.2:  # Others draw a shared term in their own way.
            self.lines += ["cut: TJIEHKIE", f"same as: {WIDE_NOTCH.name}"]
            terms[terms.index(DEEP_NOTCH)] = WIDE_NOTCH._replace(name="TJIEHKIE", family=family)
            self.terms += [term for term in terms if term.family]

        for number in numbers:
            self.lines.append(f"mark: Áslat{number}")
            mark = Mark(f"Áslat{number}", family, len(self.lines))
            if self.marks and random.random() < 0.85:
                self.derive(mark, random.choice(self.marks[-8:]), terms)
            else:
                for _ in range(4):
                    self.add_cut(mark, terms)
            self.marks.append(mark)

    def derive(self, mark, relative, terms):
        mark.relative, mark.is_mirrored = relative, random.random() < 0.2
        mark.cuts = mark.inherited()
        self.lines.append(f"{'mirror of' if mark.is_mirrored else 'like'}: {relative}")
        for i, cut in enumerate(mark.cuts):  # The family may cut an inherited term in its own way.
            if sum(had[:2] == cut[:2] for had in mark.cuts) == 1:
                for own in (cut._replace(term=term) for term in terms if term.family):
                    if own.words() == cut.words() and own.term.kind == cut.term.kind:
                        mark.cuts[i] = own
                        self.lines.append(f"change {own.side} {own.place}: {own.term.name}")
        for _ in range(random.choice([0] + [1] * 5 + [2] * 4)):
            cut, verb = random.choice(mark.cuts), random.choice(["add", "remove", "change"])
            spot = f"{cut.side} {cut.place}"
            if verb == "remove" and len(mark.cuts) > 3:
                synonyms = [term for term in terms if cut._replace(term=term).gap() == cut.gap()]
                synonym = random.choice(synonyms)
                alike = [had for had in mark.cuts if had[:2] == cut[:2] and had.gap() == cut.gap()]
                mark.cuts.remove(min(alike, key=lambda had: had.term != synonym))
                self.lines.append(f"remove {spot}: {synonym.name}")
            elif verb == "change" and sum(had[:2] == cut[:2] for had in mark.cuts) == 1:
                term = random.choice([term for term in terms if term.kind == cut.term.kind])
                mark.cuts[mark.cuts.index(cut)] = cut._replace(term=term)
                self.lines.append(f"change {spot}: {term.name}")
            else:
                self.add_cut(mark, terms)

    def add_cut(self, mark, terms):
        side, place = random.choice(SIDES), random.choice(PLACES + ["tip"] * 3)
        term = random.choice([term for term in terms if term.kind == KINDS[place.split()[0]]])
        for _ in range(2 if random.random() < 0.03 else 1):  # A line may be typed twice.
            mark.cuts.append(Cut(side, place, term))
            spaces = "\u00a0" if side == "left" else "   "
            self.lines.append(f"{side} {place}: {spaces.join(term.name.split())}")


def clip(polygon, window):
    """The part of a convex polygon that's in another, or on its border, with no rounding."""
    sides = list(zip(window, window[1:] + window[:1]))
    turn = 1 if sum(ax * by - bx * ay for (ax, ay), (bx, by) in sides) > 0 else -1
    for (ax, ay), (bx, by) in sides:
        depths = [turn * ((bx - ax) * (y - ay) - (by - ay) * (x - ax)) for x, y in polygon]
        kept = []
        for i, (x, y) in enumerate(polygon):
            (last_x, last_y), last_depth = polygon[i - 1], depths[i - 1]
            if last_depth * depths[i] < 0:
                share = fractions.Fraction(last_depth) / (last_depth - depths[i])
                kept.append((last_x + share * (x - last_x), last_y + share * (y - last_y)))
            if depths[i] >= 0:
                kept.append((x, y))
        polygon = kept
    return polygon


def area(polygon):
    sides = zip(polygon, polygon[1:] + polygon[:1])
    return abs(sum(fractions.Fraction(ax * by - bx * ay, 2) for (ax, ay), (bx, by) in sides))


class Ear:
    """Places cuts as README.md says, in tenths of a millimeter from the head and toward the back."""

    def __init__(self, border):
        self.border = border
        self.half_widths = {x: abs(y) for x, y in border}

    @functools.cache
    def polygon(self, place, term):
        points = [tuple(10 * int(n) for n in point.split(",")) for point in term.outline.split()]
        if term.kind != "hole":  # Its mouth is closed 3 mm outside the ear.
            points += [(points[-1][0], -30), (points[0][0], -30)]
        if place == "tip":
            return tuple((1200 - depth, -across) for across, depth in points)

        line, station = place.split()
        x = 900 - 150 * (int(station) - 1)
        if line == "middle":
            return tuple((x + along, -across) for along, across in points)

        narrowing = self.half_widths[x - 50] - self.half_widths[x + 50]
        along_edge = complex(100, narrowing) / math.hypot(100, narrowing)
        turned = [complex(*point) * along_edge for point in points]
        flip = 1 if line == "front" else -1
        return tuple(
            (x + round(point.real), flip * (round(point.imag) - self.half_widths[x]))
            for point in turned
        )

    @functools.cache
    def piece(self, place, term):
        return clip(self.polygon(place, term), self.border)

    @functools.cache
    def overlap(self, first, second):
        return first.side == second.side and bool(
            clip(self.piece(first.place, first.term), self.polygon(second.place, second.term))
        )

    @functools.cache
    def is_inside(self, cut, other):
        outline = self.polygon(other.place, other.term)
        piece = self.piece(cut.place, cut.term)
        return self.overlap(cut, other) and area(clip(piece, outline)) == area(piece)

    def traces(self, mark):
        """The cuts that can be seen. Two that are inside each other both can."""

        def hides(other, cut):
            return self.is_inside(cut, other) and not self.is_inside(other, cut)

        return [cut for cut in mark.cuts if not any(hides(other, cut) for other in mark.cuts)]

    @functools.cache
    def shows(self, cut, reach):
        """Whether the cut's center, by every drawing of it, is on an ear that ends at `reach`."""
        same = [term for term in SHARED_TERMS if cut._replace(term=term).gap() == cut.gap()]
        spans = [[x for x, _ in self.piece(cut.place, term)] for term in same]
        return all((min(xs) + max(xs)) / 2 < reach for xs in spans)
