test Spot.parse {
  "left tip"       => Spot { side: :left, place: :tip }
  "Right  front 1" => Spot { side: :right, place: :front(1) }
  "left back 5"    => Spot { side: :left, place: :back(5) }
  "right middle 3" => Spot { side: :right, place: :middle(3) }
  "left front"     => none
  "left front 0"   => none
  "left front 6"   => none
  "left tip 1"     => none
  "tip"            => none
  ""               => none
}

test "a spot reads back as it's written" (spot: Spot) { expect Spot.parse("{spot}") == spot }
