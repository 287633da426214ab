test "a set of slots acts like a list of them" (a: List<Slot>, b: List<Slot>) {
  var left = Slots {}, right = Slots {}
  for slot in a { left.add(slot) }
  for slot in b { right.add(slot) }

  all = List.filled_by(group_size, slot => slot)
  expect left.list() == all.filter(slot => a.has(slot))
  expect all.all(slot => left.has(slot) == a.has(slot))
  expect left.among(right).list() == left.list().filter(slot => b.has(slot))
  expect left.without(right).list() == left.list().filter(slot => not b.has(slot))
  expect left.is_empty() == a.is_empty()

  rest = left.without(right)
  for slot in b { left.remove(slot) }
  expect left == rest
}

test "the first slots are those below the count" {
  count = each(0, 1, 7, 8, 9, 64, group_size - 1, group_size)
  expect Slots.first(count).list() == List.filled_by(count, slot => slot)
}
