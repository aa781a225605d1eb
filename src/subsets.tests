// Some are close enough to share a block, and some are far apart.
fn spread(drawn: [u8]) -> Set<Size> { Set.of(drawn.map(n => Size(Int(n) + Int(n) / 128 * 20_000))) }

fn subset_of(members: Set<Size>) -> Subset {
  var subset = Subset.empty()
  for p in members { subset = subset.union(Subset.of(p)) }

  subset
}

test "a subset agrees with a plain set" (first: List<u8>, second: List<u8>) {
  a = spread(first)
  b = spread(second)
  left = subset_of(a)
  right = subset_of(b)
  kept = a.keys().filter(p => b.has(p) or p % 3 == 0).sorted()
  expect left.count() == a.size and left.is_empty() == a.is_empty()
  expect left.list_beyond(right) == a.difference(b).keys().sorted()
  expect left.union(right).list_beyond(Subset.empty()) == a.union(b).keys().sorted()
  expect left.keep_in_or(right, p => p % 3 == 0).list_beyond(Subset.empty()) == kept
  expect left.is_in_or(right, p => p % 3 == 0) == (kept.size == a.size)
  expect left.is_in_or(right.union(left), _ => false)
  expect left.is_in(right) == b.has_all(a) and left.is_in(right.union(left))
  expect left.filter(p => p % 3 == 0).list_beyond(Subset.empty())
    == a.keys().filter(p => p % 3 == 0).sorted()
}
