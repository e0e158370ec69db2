// Narrows the marks down by what someone made out on a torn or half-seen ear.
import unicode
import ./catalog { Catalog }
import ./marks { Cut, Gap, Mark, NamedCut }
import ./places { Spot }
import ./vocabulary { Look, Vocabulary }

// A cut that was seen. It has one of these looks, and is at one of these spots. Or its owner
// describes it in some other way, and it leaves one of these gaps.
data Glimpse { looks: List<Look>, spots: List<Spot>, gaps: List<Gap> }

// A spot is clear if it was seen so well that no cut there was missed.
pub type Sighting { glimpses: List<Glimpse>, clear: List<Spot> }

pub data BadSighting { message: Text }

fn parse_region(text: Str) -> List<Spot> {
  spots = places.region(text)
  if spots.is_empty() {
    fail BadSighting {
      message: "\"{text}\" isn't a part of an ear, such as \"left\", \"left back\" or \"left back 3\"",
    }
  }

  spots
}

fn parse_glimpse(text: Str, terms: Vocabulary) -> Glimpse {
  (region, some(name)) = text.cut(':')
    else fail BadSighting { message: "expected \"PLACE: CUT\", but got \"{text}\"" }
  meanings = terms.find_all(name)
  if meanings.is_empty() {
    fail BadSighting { message: "there's no cut named \"{unicode.trim(name)}\"" }
  }

  spots = parse_region(region)
  gaps = meanings.flat_map(term => {
    spots.map(spot => Gap { side: spot.side, piece: terms.pieces.of(term, spot.place) })
  })

  Glimpse { looks: meanings.map(term => terms.terms[term].look), spots, gaps }
}

// `saw` has texts such as "left back: biehkki", and `clear` such as "right".
pub fn Sighting.parse(saw: [Text], clear: [Text], terms: Vocabulary) -> Sighting {
  Sighting {
    glimpses: saw.map(text => parse_glimpse(text, terms)),
    clear: clear.flat_map(text => parse_region(text)),
  }
}

// Someone may give a cut's place as it was described, or by where it lies.
fn spots_of(named: NamedCut) -> [Spot; 2] {
  [named.cut.spot, Spot { side: named.cut.spot.side, place: named.lies_at }]
}

fn Glimpse.could_be(self, named: NamedCut) -> Bool {
  @gaps.has(named.gap())
    or (@looks.has(named.cut.look) and spots_of(named).any(spot => @spots.has(spot)))
}

spec fn Glimpse.is_true_of(self, named: NamedCut) -> Bool {
  Cut { look, spot } = named.cut
  if @gaps.has(Gap { side: spot.side, piece: named.piece }) { return true }
  @looks.has(look) and (@spots.has(spot) or @spots.has(Spot { ..spot, place: named.lies_at }))
}

// Whether someone who made no mistake could report this of an animal with this mark. A cut that
// leaves no trace may be named, but it can't be missed.
spec fn Sighting.is_true_of(self, mark: Mark) -> Bool {
  nothing_imagined = every seen in @glimpses {
    any named in mark.cuts { seen.is_true_of(named) }
  }

  nothing_missed = every named in mark.traces {
    if @clear.has(named.cut.spot) and @clear.has(Spot { ..named.cut.spot, place: named.lies_at }) {
      any seen in @glimpses { seen.is_true_of(named) }
    }
  }

  nothing_imagined and nothing_missed
}

fn Sighting.fits(self, mark: Mark) -> Bool {
  claim result == @is_true_of(mark)

  @glimpses.all(seen => mark.cuts.any(named => seen.could_be(named))) and mark.traces.all(named => {
    is_in_view = spots_of(named).all(spot => @clear.has(spot))
    not is_in_view or @glimpses.any(seen => seen.could_be(named))
  })
}

// The positions of the marks that the animal could have.
pub fn Sighting.candidates(self, sequence: Catalog) -> List<Int> {
  // The real owner is never ruled out, and a mark that the sighting contradicts always is.
  claim every position in 0..sequence.order.size {
    result.has(position) == @is_true_of(sequence.mark(position))
  }

  sequence.positions().filter(position => @fits(sequence.mark(position)))
}
