"""Works out slowly what `compare` should answer, and invents what someone might report."""
import collections
import random

import model

SPOTS = [(side, place) for side in model.SIDES for place in model.PLACES]
PARTS = [f"{side} {line}" for side in model.SIDES for line in ("tip", "front", "back", "middle")]

# The kinds of mistake that `Judge.misread` can make.
SLIPS = ["misplaced", "exchanged", "misnamed", "missed", "miscounted"]
WRONG_CUTS = ["wrong edge", "wrong name"]


class Saw(collections.namedtuple("Saw", "count part name")):
    def __str__(self):
        return f"{self.count or ''} {self.part}: {self.name}".strip()

    def key(self):
        """Two that were given are one if they have the same key."""
        return self._replace(name=model.name_key(self.name))


def is_in(part, side, place):
    return f"{side} {place} ".startswith(f"{part} ")


def other_ear(part):
    side, *rest = part.split()
    return " ".join(["left" if side == "right" else "right", *rest])


def lies_in(part, cut):
    return any(is_in(part, cut.side, place) for place in cut.lies_at())


def is_expected(cut, clear):
    places = cut.place, *cut.lies_at()
    return all(any(is_in(part, cut.side, place) for part in clear) for place in places)


def moves(part):
    side, *rest = part.split()
    if rest in (["front"], ["back"]):
        return [f"{side} {'back' if rest == ['front'] else 'front'}"]
    if " ".join(rest) in model.PLACES:
        return [f"{side} {place}" for place in model.PLACES if f"{side} {place}" != part]
    return []


class Judge:
    def __init__(self, district, ear):
        self.district, self.known = district, {}
        self.traces = {mark: ear.traces(mark) for mark in district.sequence}

    def agrees(self, saw, cut):
        key = saw.part, saw.name, cut
        if key not in self.known:
            name = model.name_key(saw.name)
            terms = [term for term in self.district.terms if model.name_key(term.name) == name]
            spots = [spot for spot in SPOTS if is_in(saw.part, *spot)]
            cuts = [model.Cut(*spot, term) for spot in spots for term in terms]
            gaps = [c.gap() for c in cuts if c.term.kind == model.KINDS[c.place.split()[0]]]
            is_there = (cut.side, cut.place) in spots or lies_in(saw.part, cut)
            has_the_shape = saw.name == "?" or cut.term.look in [term.look for term in terms]
            self.known[key] = (is_there and has_the_shape) or cut.gap() in gaps
        return self.known[key]

    def fits(self, mark, saws, clear, missed=None):
        """Each of `saws` stands by itself, even if a correction has made two the same."""
        agreeing = {}
        for i, saw in enumerate(saws):
            agreeing[i, saw] = {cut.gap() for cut in mark.cuts if self.agrees(saw, cut)}
            if len(agreeing[i, saw]) < (saw.count or 1):
                return False

        own = collections.defaultdict(set)
        for cut in self.traces[mark]:
            if is_expected(cut, clear) and cut.gap() != missed:
                sharers = [numbered for numbered, gaps in agreeing.items() if cut.gap() in gaps]
                if not any(saw.name == "?" or self.agrees(saw, cut) for _, saw in sharers):
                    return False
                if len(sharers) == 1:
                    own[sharers[0]].add(cut.gap())
        return all(saw.count is None or len(gaps) <= saw.count for (_, saw), gaps in own.items())

    def sections(self, given, clear):
        """The usual answer, with no heading, and then each heading that has marks."""
        found, left = {}, list(self.district.sequence)
        saws = {}  # with each as it was first typed
        for saw in given:
            saws.setdefault(saw.key(), saw)

        def add(heading, fits):
            marks = [mark for mark in left if fits(mark)]
            taken = set(marks)
            left[:] = [mark for mark in left if mark not in taken]
            if marks or heading is None:
                found[heading] = marks

        def fits_with(mark, saw, *instead):
            return self.fits(mark, [other for other in saws if other != saw] + [*instead], clear)

        add(None, lambda mark: self.fits(mark, saws, clear))
        for saw, typed in saws.items():
            moved = [[saw._replace(part=part)] for part in moves(saw.part)]
            if saw.count and saw.count >= 2:
                rest = saw._replace(count=saw.count - 1)
                moved += [[rest, Saw(1, part, saw.name)] for part in moves(saw.part)]
            add(f'If "{typed}" was misplaced:', lambda m: any(fits_with(m, saw, *to) for to in moved))
        exchanged = [saw._replace(part=other_ear(saw.part)) for saw in saws], [*map(other_ear, clear)]
        add("If the ears were exchanged:", lambda mark: self.fits(mark, *exchanged))
        for saw, typed in saws.items():
            add(f'If "{typed}" was another cut:', lambda m: fits_with(m, saw, saw._replace(name="?")))
        add("If a cut was missed:", lambda m: any(self.fits(m, saws, clear, gap) for gap in m.gaps))
        for saw, typed in saws.items():
            fewer = [saw._replace(count=saw.count - 1)] if (saw.count or 1) > 1 else []
            add(f'If "{typed}" was one cut too many:', lambda mark: fits_with(mark, saw, *fewer))
        return found

    def closing(self, sections):
        marks = [mark for marks in sections.values() for mark in marks]
        largest = {}
        for part in PARTS:
            groups = collections.Counter(
                frozenset(c.gap() for c in self.traces[mark] if lies_in(part, c))
                for mark in marks
            )
            if len(groups) > 1:
                largest[part] = max(groups.values())

        lines = ["No other mark is near."] if len(sections) == 1 else []
        parts = sorted(largest, key=largest.get)[:3]
        return lines + ([f"Look again at {', '.join(parts)}."] if parts else [])

    def true_report(self, owner):
        """What someone rightly makes out of the owner's mark, of which some may be out of sight."""
        inner = [f"left {place}" for place in model.INNER_PLACES]
        clear = random.choice([["left", "right"], ["left"], ["right"], ["right", *inner]])
        seen = [c for c in self.traces[owner] if is_expected(c, clear) or random.random() < 0.5]
        saws = []
        for cut in seen:
            words = f"{cut.side} {random.choice([cut.place, *cut.lies_at()])}".split()
            part = " ".join(words[: random.choice([1, 2, 2, 3, 3])])
            saw = Saw(None, part, random.choice([cut.term.name] * 3 + ["?"]))
            count = len({other.gap() for other in seen if self.agrees(saw, other)})
            saws.append(saw._replace(count=random.choice([None, min(count, 9)])))
        return saws, clear

    def misread(self, owner, kind):
        """A report with one slip of this kind, or None if the true one left no room for it."""
        if kind in WRONG_CUTS:
            return self.mistake_a_cut(owner, kind)

        saws, clear = self.true_report(owner)
        saws = list({saw.key(): saw for saw in saws}.values())
        if kind == "exchanged":
            return [s._replace(part=other_ear(s.part)) for s in saws], [*map(other_ear, clear)]
        if not saws:
            return None

        saw = saws.pop(random.randrange(len(saws)))
        if kind == "missed":
            is_one_cut = len({cut.gap() for cut in owner.cuts if self.agrees(saw, cut)}) == 1
            return (saws, clear) if is_one_cut else None
        slips = {
            "misplaced": [saw._replace(part=part) for part in moves(saw.part)],
            "misnamed": [saw._replace(name=term.name) for term in model.SHARED_TERMS],
            "miscounted": [saw._replace(count=saw.count + 1)] if saw.count else [],
        }
        taken = [other.key() for other in saws + [saw]]  # A repeat would be no `--saw` at all.
        choices = [slip for slip in slips[kind] if slip.key() not in taken]
        return (saws + [random.choice(choices)], clear) if choices else None

    def mistake_a_cut(self, owner, kind):
        """Counts the cuts in each part, with one on the wrong edge or under the wrong name."""
        cuts = {cut.gap(): cut for cut in self.traces[owner]}.values()
        seen = [(f"{c.side} {c.place.split()[0]}", model.name_key(c.term.name)) for c in cuts]
        part, name = seen.pop(random.randrange(len(seen)))
        if kind == "wrong name":
            name = model.name_key(random.choice(model.SHARED_TERMS).name)
        elif part.endswith(("front", "back")):
            [part] = moves(part)
        else:
            return None

        counts = collections.Counter(seen + [(part, name)])
        return [Saw(count, *words) for words, count in counts.items()], model.SIDES
