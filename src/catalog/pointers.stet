// What a mark says of the others that it could be confused with.
part of catalog

pub fn Catalog.likeness(self, position: Int, twin: Int) -> Likeness {
  twins.likeness(@mark(position).pattern(), @mark(twin).pattern()) else panic("these aren't twins")
}

// A line for each way that the mark could be confused with others, naming those others. It
// names those that aren't covered too, or a stray could be taken for this mark with no warning.
pub fn Catalog.pointers(self, position: Int) -> List<Text> {
  claim every twin in @twins[position] {
    any line in result { line.contains(@label(twin)) }
  }

  @twins[position].group_by(twin => @likeness(position, twin)).map((likeness, others) => {
    "{likeness.pointer} {others.map(twin => @label(twin)).join(", ")}"
  })
}
