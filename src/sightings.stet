// Narrows the marks down by what someone made out on a torn or half-seen ear.
import unicode
import ./catalog { Catalog }
import ./marks { Cut }
import ./places { Spot }
import ./vocabulary { Look, Vocabulary }

// A cut that was seen. It has one of these looks, and is at one of these spots.
data Glimpse { looks: List<Look>, spots: List<Spot> }

// A spot is clear if it was seen so well that no cut there was missed.
pub type Sighting { glimpses: List<Glimpse>, clear: List<Spot> }

pub data BadSighting { message: Text }

fn parse_region(text: Str) -> List<Spot> {
  spots = places.region(text)
  if spots.is_empty() {
    fail BadSighting {
      message: "\"{text}\" isn't a part of an ear, such as \"left\", \"left back\" or \"left back 3\"",
    }
  }

  spots
}

fn parse_glimpse(text: Str, terms: Vocabulary) -> Glimpse {
  (region, some(name)) = text.cut(':')
    else fail BadSighting { message: "expected \"PLACE: CUT\", but got \"{text}\"" }
  looks = terms.looks_named(name)
  if looks.is_empty() {
    fail BadSighting { message: "there's no cut named \"{unicode.trim(name)}\"" }
  }

  Glimpse { looks, spots: parse_region(region) }
}

// `saw` has texts such as "left back: biehkki", and `clear` such as "right".
pub fn Sighting.parse(saw: [Text], clear: [Text], terms: Vocabulary) -> Sighting {
  Sighting {
    glimpses: saw.map(text => parse_glimpse(text, terms)),
    clear: clear.flat_map(text => parse_region(text)),
  }
}

fn Glimpse.could_be(self, cut: Cut) -> Bool { @looks.has(cut.look) and @spots.has(cut.spot) }

// Whether someone who made no mistake could report this of an animal with these cuts.
spec fn Sighting.is_true_of(self, cuts: [Cut]) -> Bool {
  nothing_imagined = every seen in @glimpses {
    any cut in cuts { seen.looks.has(cut.look) and seen.spots.has(cut.spot) }
  }

  nothing_missed = every cut in cuts {
    if @clear.has(cut.spot) {
      any seen in @glimpses { seen.looks.has(cut.look) and seen.spots.has(cut.spot) }
    }
  }

  nothing_imagined and nothing_missed
}

fn Sighting.fits(self, cuts: [Cut]) -> Bool {
  claim result == @is_true_of(cuts)

  @glimpses.all(seen => cuts.any(cut => seen.could_be(cut)))
    and cuts.all(cut => not @clear.has(cut.spot) or @glimpses.any(seen => seen.could_be(cut)))
}

// The positions of the marks that the animal could have.
pub fn Sighting.candidates(self, sequence: Catalog) -> List<Int> {
  // The real owner is never ruled out, and a mark that the sighting contradicts always is.
  claim every position in 0..sequence.order.size {
    result.has(position) == @is_true_of(sequence.mark(position).pattern())
  }

  sequence.positions().filter(position => @fits(sequence.mark(position).pattern()))
}
