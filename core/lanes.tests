fn members(slots: Slots) -> List<Int> {
  var found = List<Int>()
  slots.each(slot => found.push(slot))
  found
}

test "a set of slots acts like a list of them" (a: List<Slot>, b: List<Slot>) {
  var left = Slots {}, right = Slots {}
  for slot in a { left.add(slot) }
  for slot in b { right.add(slot) }

  all = List.filled_by(group_size, slot => slot)
  expect members(left) == all.filter(slot => a.has(slot))
  expect all.all(slot => left.has(slot) == a.has(slot))
  expect members(left.among(right)) == members(left).filter(slot => b.has(slot))
  expect members(left.without(right)) == members(left).filter(slot => not b.has(slot))
}

test "the first slots are those below the count" {
  count = each(0, 1, 7, 8, 9, 64, group_size - 1, group_size)
  expect members(Slots.first(count)) == List.filled_by(count, slot => slot)
}
