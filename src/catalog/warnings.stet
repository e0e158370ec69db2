// Warns of cuts that overlap, and of marks that look the same.
part of catalog

pub fn Catalog.warning(self, mark: Mark, message: Str) -> Problem {
  mark.at.problem("{@register.full_name(mark)}: {message}")
}

// What the families should settle before anyone cuts. The book can be drawn all the same.
pub fn Catalog.warnings(self) -> List<Problem> {
  claim every mark in @register.marks {
    every j, second in mark.cuts {
      every first in mark.cuts[..j] {
        if overlaps.would_overlap(@register, first, second) {
          result.has(@warning(mark, overlaps.message(@register, first, second)))
        }
      }
    }
  }

  var found = List<Problem>()
  for index, mark in @register.marks {
    invariant every earlier in @register.marks[..index] {
      every j, second in earlier.cuts {
        every first in earlier.cuts[..j] {
          if overlaps.would_overlap(@register, first, second) {
            found.has(@warning(earlier, overlaps.message(@register, first, second)))
          }
        }
      }
    }

    messages = overlaps.describe(@register, mark) + @describe_copies(@position_of(index))
    found += messages.map(message => @warning(mark, message))
  }

  found
}

// A message for each mark that looks the same as this one, and was written before it.
fn Catalog.describe_copies(self, position: Int) -> List<Text> {
  @twins[position]
    .filter(twin => @order[twin] < @order[position] and @likeness(position, twin) is :same)
    .map(twin => "this mark looks the same as {@register.full_name(@mark(twin))}")
}
