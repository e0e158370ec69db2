test "a cut from the edge is closed outside the ear" {
  expect Outline.parse(:edge, "-4,0  0,8.5 4,0").polygon
    == [Point(-40, 0), Point(0, 85), Point(40, 0), Point(40, -30), Point(-40, -30)]
}

test "a hole may repeat its first point" {
  expect Outline.parse(:hole, "0,0 4,0 0,4 0,0") == Outline.parse(:hole, "0,0 4,0 0,4")
}

test "an outline that can't be cut is refused" {
  expect Outline.parse(:edge, each("1 2 3", "0,0 a,1 2,0", "0,0 1,1,1 2,0")) fails :not_a_point
  expect Outline.parse(:edge, each("0,0 1,120.1 2,0", "-121,0 1,1 2,0")) fails :too_far
  expect Outline.parse(each(Kind.all), each("", "0,0", "0,0 1,0 1,0")) fails :too_few
  expect Outline.parse(
    :tip,
    each("0,1 1,5 2,0", "0,0 1,5 2,1", "0,0 1,-5 2,0"),
  ) fails :not_from_edge
  expect Outline.parse(:edge, each("0,0 1,0 2,0", "0,0 8,8 0,8 8,0")) fails :not_simple
  expect Outline.parse(:hole, "0,0 1,1 2,2") fails :not_simple
}
