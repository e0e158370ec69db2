// The main sequence: every mark, numbered in the order of its most visible cuts, with its twins.
part catalog/order, catalog/pointers, catalog/choosing, catalog/runs, catalog/warnings
part proofs/catalog

import ./marks { Mark, NamedCut, Register }
import ./ordering
import ./overlaps
import ./places { Side }
import ./problems { Problem }
import ./sameness { Look }
import ./spelling
import ./twins { Likeness }

// Methods take and return a mark's position in `order`. Its printed number is one more.
pub type Catalog {
  pub readonly register: Register,
  pub readonly order: List<Int>,  // positions in the register
  pub readonly twins: List<List<Int>>,
  pub readonly chosen: List<Int> = [],  // the families of a thin book, in written order
}
  // Every mark appears exactly once, and in order.
  claim is_permutation(@order, range_list(0, @register.marks.size))
  claim every index in @order { 0 <= index < @register.marks.size }

  claim every j in 0..@order.size {
    every i in 0..j { are_in_order(@register.marks, @order[i], @order[j]) }
  }

  // Marks that differ by a single cut point to each other.
  claim @twins.size == @order.size
  claim every a in 0..@order.size {
    every b in 0..@order.size {
      if a != b
          and twins.within_one_cut(
            @register.marks[@order[a]].pattern(),
            @register.marks[@order[b]].pattern(),
          ) {
        @twins[a].has(b) and @twins[b].has(a)
      }
    }
  }

  // So do marks that differ by a single cut in their words.
  claim every a in 0..@order.size {
    every b in 0..@order.size {
      if a != b
          and twins.read_alike(
            @register.marks[@order[a]].pattern(),
            @register.marks[@order[b]].pattern(),
          ) {
        @twins[a].has(b) and @twins[b].has(a)
      }
    }
  }

  // So do mirror images, and no other marks do.
  claim every a in 0..@order.size {
    every b in 0..@order.size {
      @twins[a].has(b)
        == (a != b
          and twins.are_twins(
            @register.marks[@order[a]].pattern(),
            @register.marks[@order[b]].pattern(),
          ))
    }
  }

pub fn Catalog.new(take register: Register) -> Catalog {
  claim identical(result.register, old register)
  claim result.chosen.is_empty()

  order = lookup_order(register.marks)
  found = twins.find(order.map(i => register.marks[i].pattern()))
  Catalog { register, order, twins: found }
}

pub fn Catalog.positions(self) -> List<Int> { List.filled_by(@order.size, position => position) }

pub fn Catalog.mark(self, position: Int) -> read Mark { @register.marks[@order[position]] }

pub fn Catalog.position_of(self, index_in_register: Int) -> Int {
  @order.find(index_in_register) else panic("every mark is in the sequence")
}

// Such as "12 Máret (Giron)".
pub fn Catalog.label(self, position: Int) -> Text {
  "{position + 1} {@register.full_name(@mark(position))}"
}
