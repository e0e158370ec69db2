import ../samples

const herd = """
  family: F
  mark: A
  left tip: fork
  left back 3: notch
  right back 4: notch
  mark: B
  like: A
  change left tip: slit
  mark: C
  like: A
  add right middle 3: hole
  """

fn names_in(comparison: Comparison) -> List<Text> {
  samples.lines(pages(samples.catalog(herd), comparison)).filter(line => line.contains("(F)"))
}

test names_in {
  :left_only  => ["2 marks fit | 1 A (F)", "2 C (F)", "1 mark fits | 3 B (F)"]
  :right_only => ["2 marks fit | 1 A (F)", "3 B (F)", "1 mark fits | 2 C (F)"]
  :left_torn  => ["2 marks fit | 1 A (F)", "3 B (F)"]
  :right_torn => []
}
