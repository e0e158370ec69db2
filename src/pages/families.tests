import ../samples

test "each family has its own pages, where a mark follows its relative's" {
  drawn = pages(samples.catalog("""
    family: A
    mark: Child
    like: Mother
    change left tip: fork
    mark: Mother
    left tip: slit
    right back 3: notch
    note: From 1950
    family: Empty
    family: B
    mark: Cousin
    mirror of: Mother
    """))

  expect drawn.map(page => page.heading) == ["A", "B"]
  expect drawn.map(page => page.rows.sum(row => row.svg.text().count("<circle"))) == [1, 0]
  expect samples.lines(drawn).filter(line => line != "L | R") == [
    "A",
    "The family has 2 marks. A ring shows a new cut.",
    "2 Mother",
    "tip: slit | back 3: notch",
    "From 1950",
    "1 Child",
    "tip: fork | back 3: notch",
    "Like 2 Mother (A), with fork at left tip, without slit at left tip",
    "B",
    "The family has 1 mark. A ring shows a new cut.",
    "3 Cousin",
    "back 3: notch | tip: slit",
    "Mirror of 2 Mother (A)",
  ]
}

test "a thin book has only the chosen families, but still names a relative who's left out" {
  drawn = pages(samples.thin_catalog(samples.three_families, ["C", "B"]))
  expect drawn.map(page => page.heading) == ["B", "C"]
  expect samples.lines(drawn).has("Like 1 One (A), with scoop at left back 3")
}
