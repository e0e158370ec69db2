import ./samples

test "the contents give each part's first page, however long the title is" {
  title = "A title ".repeat(each(1, 60))
  all = pages(samples.catalog("title: {title}\nfamily: A\nmark: M\nleft tip: fork"))
  lines = samples.lines(all)
  for (name, heading) in [
    ("Find a mark", "Find a mark"),
    ("Pocket pages", "Left ear: fork"),
    ("Only the right ear seen", "Only the right ear seen"),
    ("Family pages", "A"),
  ] {
    index = all.find_where(page => page.heading == heading) else panic("a part is missing")
    expect lines.has("{name} | {index + 1}")
  }

  expect not lines.any(line => line.starts_with("Near twins"))
}

test "a term is printed as it was typed" {
  term = each("Sárggaldat", "sa\u{301}rggaldat", "ČĐŊŠŦŽ ïæöåǩǥʒʹ", "two  spaces: #1")
  catalog = samples.catalog("family: A\ncut: {term}\nsame as: fork\nmark: M\nleft tip: {term}")
  expect draw(catalog).text().contains(">tip: {term}<")
}
