import ../samples

const mother = "family: A\nmark: M\nleft tip: fork\nright back 3: notch\nmark: C\n"

fn pair_lines(child: Text) -> List<Text> {
  copy samples.lines(pages(samples.catalog(mother + child)))[2..]
}

test "a pair is shown once, with what tells it apart" {
  expect pair_lines("like: M\nleft middle 4: hole")
    == ["1 M (A) | 2 C (A)", "L | R | L | R", "without that cut | hole at left middle 4"]
  expect pair_lines("like: M\nchange left tip: slit")[2] == "fork at left tip | slit at left tip"
  expect pair_lines("mirror of: M")[2] == "mirror image | mirror image"
  expect pair_lines("like: M")[2] == "looks the same | looks the same"
}

test "there are no pages if there are no twins" {
  expect pages(samples.catalog(mother + "right tip: slit")).is_empty()
}

test "a pair that reads alike has a ring on each cut that the other's ears lack" {
  child = "like: M\nchange right back 3: notch (B)\nleft middle 4: hole\nfamily: B\ncut: notch\nsame as: scoop"
  expect pair_lines(child) == ["1 C (A) | 2 M (A)", "L | R | L | R", "reads alike | reads alike"]

  catalog = samples.catalog(mother + child)
  rings = [(0, 1), (1, 0)].map(((position, twin)) => {
    half(catalog, position, twin, layout.left_half).picture[0].svg.text().count("<circle")
  })

  expect rings == [2, 1]
}

test "a thin book shows a pair only if both marks are chosen" {
  lines = samples.lines(pages(samples.thin_catalog(samples.three_families, ["B"])))
  expect lines.filter(line => line.contains("(")) == ["2 Two (B) | 4 Four (B)"]
  expect pages(samples.thin_catalog(samples.three_families, ["C"])).is_empty()
}
