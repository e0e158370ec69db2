// Finds the cuts that take the same piece from an ear. Families may describe one piece by different
// outlines, from different places, or even as different kinds of cut.
part of sameness

// Where a piece lies. That's one place, unless the cuts that take it disagree, as two do that are
// drawn on either side of halfway between places.
pub type Whereabouts = List<Place> where it.size > 0

// Has a placement and a number for each outline at each place, in reading order.
pub type Pieces {
  placements: List<Placement?>,
  numbers: List<Piece>,
  whereabouts: Map<Piece, List<Place>>,
}

pub fn Pieces.new(shapes: [Outline]) -> Pieces {
  // Each outline is tried at each place, against every other.
  claim every i in 0..shapes.size * all_places.size {
    every j in 0..i {
      if take_the_same(placement(shapes, i), placement(shapes, j)) {
        result.numbers[i] == result.numbers[j]
      }
    }
  }

  placements = List.filled_by(shapes.size * all_places.size, i => placement(shapes, i))
  numbers = grouping.by_likeness(placements, take_the_same)
  whereabouts = locate(placements, numbers)
  Pieces { placements, numbers, whereabouts }
}

fn locate(placements: [Placement?], numbers: [Piece]) -> Map<Piece, List<Place>> {
  var found = Map<Piece, List<Place>>()
  for i, each in placements {
    if each is some(placed) {
      found.get_or_insert(numbers[i], []).push_unique(placed.lies_at())
    }
  }

  found
}

pub spec fn Pieces.gives(self, shape: Int, place: Place, piece: Piece) -> Bool {
  opaque
  @of(shape, place) returns _ and @of(shape, place) == piece
}

pub fn Pieces.of(self, shape: Int, place: Place) -> Piece { @numbers[index_of(shape, place)] }

// The corners of the skin that one outline takes. It's none if that misses the ear.
pub fn Pieces.corners(self, shape: Int, place: Place) -> List<Point>? {
  @placements[index_of(shape, place)]?.corners()
}

fn index_of(shape: Int, place: Place) -> Int { shape * all_places.size + place.reading_order() }

// It's none for the piece of a cut that misses the ear.
pub fn Pieces.lies_at(self, piece: Piece) -> Whereabouts? {
  Whereabouts.of(try @whereabouts.get(piece))
}

fn placement(shapes: [Outline], index: Int) -> Placement? {
  place_on_ear(shapes[index / all_places.size], all_places[index % all_places.size])
}

// A cut at one place: its outline, and the skin that it takes there. `on_ear` repeats the first of
// `by_frame`, since every pair of placements is compared by it, and a list would slow that down.
type Placement { place: Place, outline: Contour, on_ear: Contour, by_frame: List<(Frame, Contour)> }

// It's none if the cut can't go at that place, or would miss the ear.
fn place_on_ear(outline: Outline, place: Place) -> Placement? {
  if outline.kind != place.kind() { return none }
  by_frame = ear.skin_taken(outline, place)
  [(:ear, on_ear), ..] = by_frame else return none
  Placement { place, outline: Contour(outline.polygon), on_ear, by_frame }
}

fn Placement.corners(self) -> List<Point> { @on_ear.corners() }

fn Placement.lies_at(self) -> Place { ear.nearest_place(@on_ear, @place) }

// Whether two cuts would leave an ear looking the same.
fn take_the_same(first: Placement?, second: Placement?) -> Bool {
  first is some(one)
    and second is some(other)
    and if one.place == other.place {
      are_close(one.outline, other.outline) or one.is_close_in_some_frame(other)
    } else {
      are_close(one.on_ear, other.on_ear)
    }
}

fn Placement.is_close_in_some_frame(self, other: Placement) -> Bool {
  @by_frame.any(((frame, own)) => {
    other.by_frame.any(((its_frame, its)) => frame == its_frame and are_close(own, its))
  })
}
