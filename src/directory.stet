// Finds a cut or a mark by its name. Each family has names of its own, so one name can mean several
// things.
import ./descriptions { Written }
import ./problems { Location }
import ./spelling

data Listing { item: Int, family: Int?, full_name: Text, at: Location }

pub type Directory { noun: Text, families: List<Text>, listings: Map<Text, List<Listing>> = Map() }

// `noun` says what's listed, for messages.
pub fn Directory.new(noun: Str, families: [Text]) -> Directory { Directory { noun, families } }

// Lists the item under its name, and under "NAME (FAMILY)".
pub fn Directory.add(edit self, name: Written, family: Int?, item: Int) {
  if @named(name.text).first_where(listing => listing.family == family) is some(earlier) {
    fail name.at.problem("there's already a {@noun} named \"{name.text}\", at {earlier.at}")
  }

  full_name = if family is some(own) { "{name.text} ({@families[own]})" } else { name.text }
  listing = Listing { item, family, full_name, at: name.at }
  for key in Set.of([spelling.key(name.text), spelling.key(full_name)]) {
    @listings.get_or_insert(key, []).push(listing)
  }
}

fn Directory.named(self, name: Str) -> List<Listing> { @listings.get(spelling.key(name)) else [] }

// Everything that any family means by a name.
pub fn Directory.find_all(self, name: Str) -> List<Int> {
  @named(name).map(listing => listing.item)
}

// What a family means by a name: its own, or else a shared one, or else the only one that there is.
pub fn Directory.find(self, name: Written, family: Int?) -> Int {
  listings = @named(name.text)
  nearest = listings.first_where(listing => listing.family == family)
    else listings.first_where(listing => listing.family is none)
  if nearest is some(listing) { return listing.item }

  match listings {
    [] => fail name.at.problem("there's no {@noun} named \"{name.text}\"")
    [only] => only.item
    else => {
      choices = listings.map(listing => "\"{listing.full_name}\"").join(" or ")
      fail name.at.problem("say which {@noun} you mean: {choices}")
    }
  }
}
