// The places on a reindeer's ears where a cut can go.
import unicode

// The animal's own left and right.
pub table Side | title: Str {
  left         | "Left ear"
  right        | "Right ear"
}

// Places along the ear are counted from the tip toward the head.
pub type Station = Int where 1 <= it <= 5
pub type Place = tip | front(Station) | back(Station) | middle(Station)
pub data Spot { side: Side, place: Place }

pub table Kind | noun: Str     | usual_place: Place {
  tip          | "a tip cut"   | :tip
  edge         | "an edge cut" | :front(3)
  hole         | "a hole"      | :middle(3)
}

// A part of an ear. The outer part, which is the one that tears off, runs from the tip to this
// station.
pub type Extent = whole | inner | nothing
pub const last_outer_station = 2

pub fn Extent.has(self, place: Place) -> Bool {
  is_outer = match place {
    :tip => true
    :front(station) | :back(station) | :middle(station) => station <= last_outer_station
  }

  match self {
    :whole => true
    :inner => not is_outer
    :nothing => false
  }
}

pub fn Side.other(self) -> Side {
  if self is :left { :right } else { :left }
}

// It's none for a spot that isn't on an edge.
pub fn Spot.on_other_edge(self) -> Spot? {
  match @place {
    :front(station) => Spot { ..self, place: :back(station) }
    :back(station) => Spot { ..self, place: :front(station) }
    :tip | :middle(_) => none
  }
}

// The kind of cut that fits here.
pub fn Place.kind(self) -> Kind {
  match self {
    :tip => :tip
    :front(_) | :back(_) => :edge
    :middle(_) => :hole
  }
}

// An ear is read out from its tip, then along its front, its back and its middle.
pub fn Place.reading_order(self) -> Int {
  match self {
    :tip => 0
    :front(station) => station
    :back(station) => 5 + station
    :middle(station) => 10 + station
  }
}

pub Place is Shown {
  fn text(self) -> Text {
    match self {
      :tip => "tip"
      :front(station) => "front {station}"
      :back(station) => "back {station}"
      :middle(station) => "middle {station}"
    }
  }
}

pub Spot is Shown {
  fn text(self) -> Text { "{@side.name} {@place}" }
}

pub const all_places = in_reading_order()
pub const all_spots = Side.all.flat_map(side => all_places.map(place => Spot { side, place }))

// So a table can keep each place's entry at that place's `reading_order`.
claim every i, place in all_places { place.reading_order() == i }
claim every place: Place { all_places.get(place.reading_order()) == place }

fn in_reading_order() -> List<Place> {
  var found: List<Place> = [:tip]
  for station in 1..=5 {
    found.extend([:front(station), :back(station), :middle(station)])
  }

  found.sorted_by(place => place.reading_order())
}

fn tidy(text: Str) -> Text { unicode.words(text).join(" ").lower_ascii() }

// Reads text such as "left tip" or "right front 2".
pub fn Spot.parse(text: Str) -> Spot? {
  wanted = tidy(text)
  all_spots.first_where(spot => "{spot}" == wanted)
}

// The spots whose names start with these words, such as "left", "left back" or "left back 3".
pub fn region(text: Str) -> List<Spot> {
  wanted = "{tidy(text)} "
  all_spots.filter(spot => "{spot} ".starts_with(wanted))
}
