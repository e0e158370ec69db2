// Reads `--saw` and `--clear`.
part of sightings

import unicode

pub data BadSighting { message: Text }

// `saw` has texts such as "left back: biehkki" or "2 left: ?", and `clear` such as "right".
pub fn Sighting.parse(saw: [Text], clear: [Text], vocabulary: Vocabulary) -> Sighting {
  Sighting {
    glimpses: each_once(saw.map(text => parse_glimpse(text, vocabulary))),
    clear: clear.flat_map(text => parse_region(text)),
  }
}

fn parse_glimpse(text: Str, vocabulary: Vocabulary) -> Glimpse {
  (start, some(name)) = text.cut(':')
    else fail BadSighting { message: "expected \"PLACE: CUT\", but got \"{text}\"" }
  (count, region) = parse_count(start)
  Glimpse {
    typed: text,
    count,
    meaning: parse_meaning(name, vocabulary),
    spots: parse_region(region),
  }
}

// Takes any count from the front of text such as "2 left back", and returns it with the rest.
fn parse_count(text: Str) -> (Count?, Text) {
  words = unicode.words(text)
  if words.is_empty() or not is_number(words[0]) { return (none, text) }
  if words[0].to_int() is some(number) and Count.of(number) is some(count) {
    return (count, words[1..].join(" "))
  }

  fail BadSighting { message: "a count is from 1 to 9" }
}

// It may have a sign or a fraction, and be of any length.
fn is_number(word: Str) -> Bool {
  word.bytes.any(byte => byte.is_digit())
    and word.bytes.all(byte => byte is '0'..='9' | '+' | '-' | '.')
}

fn parse_meaning(name: Str, vocabulary: Vocabulary) -> Meaning {
  if unicode.trim(name) == "?" { return :any_cut }
  found = vocabulary.find_all(name)
  if found.is_empty() {
    fail BadSighting { message: "there's no cut named \"{unicode.trim(name)}\"" }
  }

  by_place = found.flat_map(term => {
    places.all_places.map(place => (place, vocabulary.pieces.of(term, place)))
  })

  shapes = found.map(term => vocabulary.terms[term].shape)
  var pieces_of_shape = Set<Piece>()
  for index, term in vocabulary.terms {
    if shapes.has(term.shape) {
      pieces_of_shape.extend(places.all_places.map(place => vocabulary.pieces.of(index, place)))
    }
  }

  :by_name(Frozen.of(Naming { terms: found, pieces_of_shape, pieces_by_place: Set.of(by_place) }))
}

fn parse_region(text: Str) -> List<Spot> {
  spots = places.region(text)
  if spots.is_empty() {
    fail BadSighting {
      message: "\"{text}\" isn't a part of an ear, such as \"left\", \"left back\" or \"left back 3\"",
    }
  }

  spots
}

// The same `--saw` given twice is one, however it's spelled. Only those that were given are merged,
// since two that a correction makes the same were meant for different cuts.
fn each_once(given: [Glimpse]) -> List<Glimpse> {
  claim every seen in given {
    any kept in result { kept.is_same_as(seen) }
  }

  claim every kept in result {
    any seen in given { identical(kept, seen) }
  }

  claim every i, kept in result {
    every j in 0..i { not result[j].is_same_as(kept) }
  }

  var glimpses = List<Glimpse>()
  for seen in given {
    if not glimpses.any(kept => kept.repeats(seen)) { glimpses.push(seen) }
  }

  glimpses
}

fn Glimpse.repeats(self, other: Glimpse) -> Bool {
  claim result == @is_same_as(other)

  @count == other.count and @spots == other.spots and match (@meaning, other.meaning) {
    (:any_cut, :any_cut) => true
    (:by_name(own), :by_name(its)) => own.terms == its.terms
    else => false
  }
}
