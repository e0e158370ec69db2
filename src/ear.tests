fn cut_at(place: Place, path: Str) -> List<Point> {
  cut_out(Outline.parse(place.kind(), path), place)
}

test "the ear is convex, and as large as it says" {
  for i in 1..half_widths.size - 1 {
    expect 2 * half_widths[i] > half_widths[i - 1] + half_widths[i + 1]
  }

  expect half_widths.max() == width / 2
  expect border.map(point => point.x).max() == length
}

test "depth goes into the ear, and the first number toward the tip or the front" {
  expect cut_at(:tip, "0,0 5,20 9,0")[1] == Point(1000, -50)
  expect cut_at(:front(3), "0,0 5,20 9,0")[1] == Point(636, -75)
  expect cut_at(:back(3), "0,0 5,20 9,0")[1] == Point(636, 75)
  expect cut_at(:middle(1), "0,0 5,2 9,0")[1] == Point(950, -20)
}

test "a notch takes about its own area at every place on an edge" {
  station: Station = each(1..=5)
  notch = Outline.parse(:edge, "-5,0 0,10 5,0")
  expect 4800 <= area(notch, each(Place.front(station), :back(station))) <= 5100
}

test "only what's on the ear counts as visible" {
  narrow = visibility(Outline.parse(:tip, "-20,0 -20,10 20,10 20,0"))
  expect narrow == 95
  expect visibility(Outline.parse(:tip, "-120,0 -120,10 120,10 120,0")) == narrow
}

test "neighboring notches overlap only when they're wide" {
  expect not overlap(cut_at(:front(2), "-7,0 0,8 7,0"), cut_at(:front(3), "-7,0 0,8 7,0"))
  expect overlap(cut_at(:front(2), "-9,0 0,8 9,0"), cut_at(:front(3), "-9,0 0,8 9,0"))
}

test "cuts from different directions can overlap" {
  hole = cut_at(:middle(1), "-3,0 0,3 3,0 0,-3")
  expect overlap(hole, cut_at(:tip, "-0.1,0 0,27 0.1,0"))
  expect not overlap(hole, cut_at(:tip, "-0.1,0 0,26.9 0.1,0"))
  expect overlap(cut_at(:front(3), "-4,0 0,29 4,0"), cut_at(:back(3), "-4,0 0,29 4,0"))
}

test "a hole in a piece that's cut off overlaps it" {
  expect overlap(cut_at(:middle(1), "-3,0 0,3 3,0"), cut_at(:tip, "-30,0 -30,40 30,40 30,0"))
}

test "cuts that only meet outside the ear don't overlap" {
  stump = cut_at(:tip, "-40,0 -40,10 40,10 40,0")
  notch = cut_at(:front(1), "-4,0 0,6 4,0 30,1 30,0")
  expect geometry.share_a_point(stump, notch, notch)
  expect not overlap(stump, notch)
}

test "the largest outline fits everywhere" (place: Place) {
  cut = cut_at(place, "-120,0 -120,120 120,120 120,0")
  expect overlap(cut, cut)
}

test "a path that runs along the edge to a notch is only that notch" {
  expect not overlap(cut_at(:back(3), "0,0 10,0 15,11 20,0"), cut_at(:back(3), "-5,0 0,11 5,0"))
}

type Run = Int where 0 <= it <= 12
type Span = Int where 1 <= it <= 12
data Notch { gap_before: Run, width: Span, depth: Span }
type Notches = List<Notch> where 1 <= it.size <= 3

test "a path overlaps just what its notches do" (notches: Notches, start: Run, last_gap: Run) {
  var x = -2 * start, strokes = List<Text>()
  for notch in notches {
    x += notch.gap_before
    strokes.push("{x},0 {x + notch.width},{notch.depth} {x + notch.width},0")
    x += notch.width
  }

  path = "{-2 * start},0 {strokes.join(" ")} {x + last_gap},0"
  for place in [Place.tip, :front(1), :back(3), :front(5)] {
    probe = cut_at(place, "-0.5,0 0,9 0.5,0")
    expect overlap(cut_at(place, path), probe)
      == strokes.any(stroke => overlap(cut_at(place, stroke), probe))
    expect skin_taken(Outline.parse(place.kind(), path), place)
      == skin_taken(Outline.parse(place.kind(), strokes.join(" ")), place)
  }
}

fn parts_the_ear(place: Place, path: Str) -> Bool {
  cuts_across(Outline.parse(place.kind(), path), place)
}

test parts_the_ear {
  // The ear is 41.6 mm wide at place 1. Skin that hangs by a single point is loose.
  :middle(1), "0,-20.8 1,0 0,20.8 -1,0"              => true
  :middle(1), "0,-20.8 1,0 0,20.7 -1,0"              => false
  :back(5), "-1,0 0,70 1,0"                          => true
  // An arch drops the skin inside it, but two notches keep the skin between them.
  :front(3), "-9,0 -9,9 9,9 9,0 7,0 7,7 -7,7 -7,0"   => true
  :front(3), "-9,0 -8,9 -7,0 7,0 8,9 9,0"            => false
  // The tip may be taken from an edge too, but not all except its point.
  :front(1), "0,0 0,50 36,50 36,0"                   => false
  :front(1), "0,0 0,50 35,50 35,0"                   => true
  // Both halves of an ear that's split to its base are joined to the head.
  :tip, "-1,0 -1,120 1,120 1,0"                      => false
  :tip, "-30,0 -30,120 30,120 30,0"                  => false
  :tip, "-30,0 -30,120 30,120 30,0 29,0 0,119 -29,0" => true
}
