// Finds the cuts that take the same piece from an ear. Families may describe one piece by different
// outlines, from different places, or even as different kinds of cut.
import ./ear { Placement }
import ./geometry { Point }
import ./grouping
import ./outlines { Outline }
import ./places { Place, all_places }

// Cuts that can't be told apart on an ear have the same number.
pub type Piece = Size

// Where a piece lies. That's one place, unless the cuts that take it disagree, as two do that are
// drawn on either side of halfway between places.
pub type Whereabouts = List<Place> where it.size > 0

// Has a placement and a number for each outline at each place, in reading order.
pub type Pieces {
  placements: List<Placement?>,
  numbers: List<Piece>,
  whereabouts: Map<Piece, List<Place>>,
}

pub fn Pieces.new(shapes: [Outline]) -> Pieces {
  // Each outline is tried at each place, against every other.
  claim every i in 0..shapes.size * all_places.size {
    every j in 0..i {
      if ear.take_the_same(placement(shapes, i), placement(shapes, j)) {
        result.numbers[i] == result.numbers[j]
      }
    }
  }

  placements = List.filled_by(shapes.size * all_places.size, i => placement(shapes, i))
  numbers = grouping.by_likeness(placements, ear.take_the_same)
  whereabouts = locate(placements, numbers)
  Pieces { placements, numbers, whereabouts }
}

fn locate(placements: [Placement?], numbers: [Piece]) -> Map<Piece, List<Place>> {
  var found = Map<Piece, List<Place>>()
  for i, each in placements {
    if each is some(placed) {
      found.get_or_insert(numbers[i], []).push_unique(placed.lies_at())
    }
  }

  found
}

pub spec fn Pieces.gives(self, shape: Int, place: Place, piece: Piece) -> Bool {
  opaque
  @of(shape, place) returns _ and @of(shape, place) == piece
}

pub fn Pieces.of(self, shape: Int, place: Place) -> Piece { @numbers[index_of(shape, place)] }

// The corners of the skin that one outline takes. It's none if that misses the ear.
pub fn Pieces.corners(self, shape: Int, place: Place) -> List<Point>? {
  @placements[index_of(shape, place)]?.corners()
}

fn index_of(shape: Int, place: Place) -> Int { shape * all_places.size + place.reading_order() }

// It's none for the piece of a cut that misses the ear.
pub fn Pieces.lies_at(self, piece: Piece) -> Whereabouts? {
  Whereabouts.of(try @whereabouts.get(piece))
}

fn placement(shapes: [Outline], index: Int) -> Placement? {
  ear.place_on_ear(shapes[index / all_places.size], all_places[index % all_places.size])
}
