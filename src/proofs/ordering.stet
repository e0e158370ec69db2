// Why comparing two sort keys letter by letter puts their marks in order.
part of ordering

// The two keys agree before position k, and there the first has ended or is less.
spec fn part_at(a: [Precedence], b: [Precedence], k: Int) -> Bool {
  0 <= k <= a.size
    and k < b.size
    and (every i in 0..k { a[i] == b[i] })
    and (k == a.size or a[k] < b[k])
}

proof fn agree_before(
  a: SortKey,
  first: [NamedCut],
  b: SortKey,
  second: [NamedCut],
  k: Int,
  limit: Cut,
) {
  require is_key_of(a, first), is_key_of(b, second), part_at(a, b, k)
  require precedence(limit) == if k == a.size { b[k] } else { a[k] }
  claim agree_above(first, second, limit)
}

proof fn key_has(key: SortKey, cuts: [NamedCut], cut: Cut) {
  require is_key_of(key, cuts)
  claim has(cuts, cut) == key.has(precedence(cut))
}

proof fn decided_at(a: SortKey, first: [NamedCut], b: SortKey, second: [NamedCut], k: Int) {
  require is_key_of(a, first), is_key_of(b, second), part_at(a, b, k)
  claim goes_before(first, second)

  if second.first_where(named => precedence(named.cut) == b[k]) is some(later) {
    if k == a.size {
      agree_before(a, first, b, second, k, later.cut)
    } else if first.first_where(named => precedence(named.cut) == a[k]) is some(earlier) {
      agree_before(a, first, b, second, k, earlier.cut)
      key_has(b, second, earlier.cut)
    }
  }
}
