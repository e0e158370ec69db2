// Chooses the families of a thin book, and says which marks it then covers.
part of catalog

pub data BadFamilies { messages: List<Text> }

// Narrows what's covered to these families' marks. With no names, every mark is covered.
pub fn Catalog.choose(edit self, names: [Text]) {
  // No mark changes its number or its twins.
  claim identical(self, Catalog { ..old self, chosen: @chosen })

  // Just the named families' marks are covered.
  claim if succeeds {
    every position in 0..@order.size {
      @covers(position)
        == (names.is_empty() or names.any(name => is_in_family(@register, @mark(position), name)))
    }
  }

  @chosen = find_families(@register, names)
}

fn find_families(register: Register, names: [Text]) -> List<Int> {
  claim if succeeds { result.is_empty() == names.is_empty() }
  claim if succeeds {
    every mark in register.marks {
      result.has(mark.family) == names.any(name => is_in_family(register, mark, name))
    }
  }

  // A name that's unknown, or whose family has no marks, is never passed over in silence.
  claim if succeeds {
    every name in names {
      register.marks.any(mark => is_in_family(register, mark, name))
    }
  }

  messages = names.filter_map(name => objection_to(register, name))
  if not messages.is_empty() { fail BadFamilies { messages: Set.of(messages).keys() } }

  keys = names.map(name => spelling.key(name))
  found = List
    .filled_by(register.families.size, family => family)
    .filter(family => keys.has(spelling.key(register.families[family])))
  prove every family, known in register.families {
    found.has(family) == keys.has(spelling.key(known))
  }

  found
}

// Why the family with this name can't be chosen, or none if it can.
fn objection_to(register: Register, name: Str) -> Text? {
  key = spelling.key(name)
  family = register.families.find_where(known => spelling.key(known) == key)
    else return "there's no family named \"{name}\""
  if register.marks.any(mark => mark.family == family) { return none }
  "the family \"{name}\" has no marks"
}

pub fn Catalog.covers_family(self, family: Int) -> Bool {
  @chosen.is_empty() or @chosen.has(family)
}

pub fn Catalog.covers(self, position: Int) -> Bool { @covers_family(@mark(position).family) }

// The positions of the marks that are listed or drawn. The others keep theirs, which leaves gaps.
pub fn Catalog.covered(self) -> List<Int> {
  // Each covered mark appears exactly once, in the order of the whole book.
  claim result.strictly_sorted((a, b) => a < b)
  claim every position: Int {
    result.has(position) == (0 <= position < @order.size and @covers(position))
  }

  // Choosing every family lists just what choosing none does.
  claim if (every position in 0..@order.size { @covers(position) }) { result == @positions() }

  @positions().filter(position => @covers(position))
}

pub fn Catalog.leaves_marks_out(self) -> Bool { @covered().size < @order.size }
