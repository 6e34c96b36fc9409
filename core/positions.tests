fn sizes(bytes: [u8]) -> List<Size> { bytes.map(byte => Size(byte)) }

test "a set of positions acts like a Set" (a: List<u8>, b: List<u8>) {
  (first, second) = (Positions.of(sizes(a)), Positions.of(sizes(b)))
  (plain_first, plain_second) = (Set.of(sizes(a)), Set.of(sizes(b)))
  expect first.ascending().list() == plain_first.keys().sorted()
    and first.is_empty() == a.is_empty()
  expect first.union(second).ascending().list() == plain_first.union(plain_second).keys().sorted()
  expect first.without(second).ascending().list()
    == plain_first.difference(plain_second).keys().sorted()
  expect first.intersection(second).list() == plain_first.intersection(plain_second).keys().sorted()
  expect first.size() == plain_first.size
  expect first.list() == first.ascending().list()
  expect first.total(List.filled_by(256, i => i)) == plain_first.keys().sum(i => Int(i))

  var rest = copy first
  for position in second.ascending() { rest.remove(position) }
  expect rest == first.without(second)
  for position in 0..256 { expect first.has(position) == plain_first.has(position) }
}

test "the positions below a width" {
  width = each(0, 1, 64, 65, 256)
  expect Positions.below(width).list() == List<Size>.filled_by(width, position => position)
}
