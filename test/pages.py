"""Reads a book back as someone would see it: by where things land on the page, and in what type."""
import collections
import re
import xml.etree.ElementTree as ElementTree

STYLES = {  # by baseline, weight and color
    "66 700 #111": "title",
    "46 700 #111": "heading",
    "31 700 #fff": "band",
    "33 700 #111": "name",
    "27 700 #111": "label",
    "27 400 #111": "body",
    "25 400 #555": "quiet",
    "25 400 #a31515": "pointer",
    "25 700 #a31515": "alert",
}

Page = collections.namedtuple("Page", "heading heading_size corner elements")

# What's between two rules. `texts` has the words in each style and column, with their lines joined.
Entry = collections.namedtuple("Entry", "texts pictures")

# `cuts` has each polygon with the ear that it lands in, and `veils` where an ear starts to fade.
Picture = collections.namedtuple("Picture", "column cuts rings veils")


def numbers(text):
    return [float(number) for number in re.findall(r"-?[\d.]+", text)]


def points(polygon):
    return tuple(tuple(map(int, point.split(","))) for point in polygon.get("points").split())


def is_rule(element):
    """The gray line that ends each entry."""
    return element.get("fill") == "#bbb"


def is_introduction(element):
    """A chapter's introduction is small type, which is set from the left margin."""
    return (element.get("x"), element.get("y")) == ("0", "25")


def column(x):
    """The text is 900 wide. What's set from its edge or its middle belongs to neither side."""
    return "whole" if x <= 16 or x == 450 else "left" if x < 450 else "right"


def read_picture(element):
    x, _, scale = numbers(element.get("transform"))
    letters = sorted((int(letter.get("x")), letter.text) for letter in element.findall("text"))
    assert scale > 0 and [text for _, text in letters] == ["L", "R"], letters

    picture = Picture(column(x), [], [], {})
    for ear in element.findall("g"):
        shift, _, across, down = numbers(ear.get("transform"))
        side = "left" if shift < 0 else "right"
        assert (across, down) == (-1 if side == "left" else 1, 1), "tips point out, and fronts up"
        for polygon in ear.iter("polygon"):
            assert polygon.get("fill") == "#fff"
            picture.cuts.append((side, points(polygon)))
        for ring in ear.iter("circle"):
            picture.rings.append((side, *(int(ring.get(name)) for name in ("cx", "cy", "r"))))
        for veil in ear.iter("rect"):
            assert int(veil.get("x")) + int(veil.get("width")) >= 1200, "a veil reaches the tip"
            picture.veils[side] = max(int(veil.get("x")), 0)
    picture.cuts.sort()
    return picture


def read_entries(pages):
    entries, texts, pictures = [], {}, []
    for element in (element for page in pages for element in page.elements):
        if element.get("class") == "ears":
            pictures.append(read_picture(element))
        elif is_rule(element):
            entries.append(Entry({key: " ".join(lines) for key, lines in texts.items()}, pictures))
            texts, pictures = {}, []
        else:
            for line in element.iter("text"):
                style = STYLES[" ".join(line.get(name) for name in ("y", "font-weight", "fill"))]
                texts.setdefault((style, column(int(line.get("x")))), []).append(line.text or "")
    assert not texts and not pictures, "a part ends with a rule"
    return entries


def read_page(svg, number):
    heading, corner, *rows, footer = svg
    assert "".join(footer.itertext()) == f"page {number}"
    tops = [numbers(row.get("transform"))[1] for row in [heading, *rows, footer]]
    assert tops == sorted(set(tops)), "the rows go down the page, and end above its footer"
    assert rows[0].find("g[@class='ears']") is None, "a picture is on the page of its name"
    elements = [element for row in rows for element in row]
    size = float(heading.find("text").get("font-size"))
    return Page("".join(heading.itertext()), size, "".join(corner.itertext()), elements)


def read_pages(body):
    return [read_page(svg, i) for i, svg in enumerate(body.findall("svg[@class='page']"), 1)]


def read_answer(html):
    """Returns the pages that `compare` drew, as far as the last rule, and the words after it."""
    pages, ending = read_pages(ElementTree.fromstring(html).find("body")), []
    for page in reversed(pages):
        while page.elements and not is_rule(page.elements[-1]):
            ending.insert(0, page.elements.pop().text)
        if page.elements:
            return pages, " ".join(ending)


class Book:
    """`cover` has the first page's lines, and `parts` the pages that it gives for each title."""

    def __init__(self, html):
        body = ElementTree.fromstring(html).find("body")
        self.ear = points(body.find("svg/defs/polygon[@id='ear']"))
        pages = read_pages(body)
        self.cover = [element.text for element in pages[0].elements if element.tag == "text"]
        contents = self.cover[self.cover.index("Contents") + 1 :]
        starts = [int(number) - 1 for number in contents[1::2]] + [len(pages)]
        self.parts = {
            title: pages[start:end] for title, start, end in zip(contents[::2], starts, starts[1:])
        }
