// Finds the cuts that take the same piece from an ear, and where each piece lies.
part of sameness

// Where a piece lies. That's one place, unless the cuts that take it disagree, as two do that are
// drawn on either side of halfway between places.
pub type Whereabouts = List<Place> where it.size > 0

// Has a placement and a piece for each term at each place, in reading order. A term is given by its
// position in the vocabulary.
pub type Pieces {
  placements: List<Placement?>,
  pieces: List<Piece>,
  whereabouts: Map<Piece, List<Place>>,
}

pub fn Pieces.new(outlines: [Outline]) -> Pieces {
  // Each outline is tried at each place, against every other.
  claim every i in 0..outlines.size * all_places.size {
    every j in 0..i {
      if take_the_same_piece(placement(outlines, i), placement(outlines, j)) {
        result.pieces[i] == result.pieces[j]
      }
    }
  }

  placements = List.filled_by(outlines.size * all_places.size, i => placement(outlines, i))
  pieces = grouping.by_likeness(placements, take_the_same_piece)
  whereabouts = locate(placements, pieces)
  Pieces { placements, pieces, whereabouts }
}

fn locate(placements: [Placement?], pieces: [Piece]) -> Map<Piece, List<Place>> {
  var found = Map<Piece, List<Place>>()
  for i, each in placements {
    if each is some(placed) {
      found.get_or_insert(pieces[i], []).push_unique(placed.lies_at())
    }
  }

  found
}

pub spec fn Pieces.gives(self, term: Int, place: Place, piece: Piece) -> Bool {
  opaque
  @of(term, place) returns _ and @of(term, place) == piece
}

pub fn Pieces.of(self, term: Int, place: Place) -> Piece { @pieces[index_of(term, place)] }

// The corners of the skin that one term takes. It's none if that misses the ear.
pub fn Pieces.corners(self, term: Int, place: Place) -> List<Point>? {
  @placements[index_of(term, place)]?.corners()
}

fn index_of(term: Int, place: Place) -> Int { term * all_places.size + place.reading_order() }

// It's none for the piece of a cut that misses the ear.
pub fn Pieces.lies_at(self, piece: Piece) -> Whereabouts? {
  Whereabouts.of(try @whereabouts.get(piece))
}

fn placement(outlines: [Outline], index: Int) -> Placement? {
  place_on_ear(outlines[index / all_places.size], all_places[index % all_places.size])
}

// A cut at one place: its outline, and the skin that it takes there. `on_ear` repeats the first of
// `by_frame`, since every pair of placements is compared by it, and a list would slow that down.
type Placement { place: Place, outline: Contour, on_ear: Contour, by_frame: List<(Frame, Contour)> }

// It's none if the cut can't go at that place, or would miss the ear.
fn place_on_ear(outline: Outline, place: Place) -> Placement? {
  if outline.kind != place.kind() { return none }
  by_frame = ear.skin_taken(outline, place)
  [(:ear, on_ear), ..] = by_frame else return none
  Placement { place, outline: Contour(outline.polygon), on_ear, by_frame }
}

fn Placement.corners(self) -> List<Point> { @on_ear.corners() }

fn Placement.lies_at(self) -> Place { ear.nearest_place(@on_ear, @place) }

fn take_the_same_piece(first: Placement?, second: Placement?) -> Bool {
  first is some(one)
    and second is some(other)
    and ((one.place == other.place and one.is_drawn_like(other))
      or are_close(one.on_ear, other.on_ear))
}

// Two cuts at one place can also be compared by their outlines, and in each of that place's frames.
fn Placement.is_drawn_like(self, other: Placement) -> Bool {
  are_close(@outline, other.outline) or @by_frame.any(((frame, own)) => {
    other.by_frame.any(((its_frame, its)) => frame == its_frame and are_close(own, its))
  })
}
