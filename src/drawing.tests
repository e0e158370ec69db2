import ./samples

test "a cut and its ring are in their own ear, and the left ear points left" (side: Side) {
  register = samples.register("family: A\nmark: M\n{side} middle 3: hole")
  cuts = register.marks[0].cuts
  svg = ears(register, cuts, layout.picture_column, cuts)[0].svg
  (left, some(right)) = svg.text().cut_text(">L<") else panic("the left ear has no label")

  expect left.contains("translate(-170 0) scale(-1 1)") and left.contains("<text x='-90'")
  expect right.contains("translate(170 0) scale(1 1)")
  element = each("<polygon points='570,0 600,-30 630,0 600,30'", "<circle cx='600' cy='0' r='65'")
  expect (left.contains(element), right.contains(element)) == (side is :left, side is :right)
}
