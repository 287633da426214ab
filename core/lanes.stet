// Targets are planned a group at a time, so that the work stays in the cache. Each has a slot in
// its group, which is one lane of one row.

import masks

pub const lanes = 8
pub type Lane = Int where 0 <= it < lanes
pub type Row = [F64; lanes]

// Whole words of bits hold a set of slots. Larger groups leave cores idle at the end of a batch.
pub const group_size = 7 * 64
pub type Slot = Int where 0 <= it < group_size

pub inline fn row_of(lane: fn(Lane) -> F64) -> Row {
  var row = [0.0; lanes]
  for k in 0..lanes { row[k] = lane(k) }
  row
}

// A bit for each lane of a row.
pub inline fn lanes_where(is_set: fn(Lane) -> Bool) -> u8 {
  var found: u64 = 0
  for k in 0..lanes {
    found |= if is_set(k) { u64(1) << k } else { 0 }
  }

  u8.wrap(found)
}

// A set of slots. Going through a set takes fewer wrong branches than testing each slot does.
pub data Slots { rows: [u8; group_size / lanes] = [0; group_size / lanes] }

pub inline fn Slots.has(self, slot: Slot) -> Bool {
  (@rows[slot / lanes] >> (slot % lanes)) & 1 == 1
}

pub inline fn Slots.add(edit self, slot: Slot) { @rows[slot / lanes] |= u8(1) << (slot % lanes) }

pub inline fn Slots.remove(edit self, slot: Slot) {
  @rows[slot / lanes] &= ~(u8(1) << (slot % lanes))
}

pub inline fn Slots.is_empty(self) -> Bool {
  var any: u64 = 0
  for word in 0..group_size / 64 { any |= @rows.load_le64(8 * word) }
  any == 0
}

pub inline fn Slots.among(self, other: Slots) -> Slots {
  var both = Slots {}
  for row in 0..group_size / lanes { both.rows[row] = @rows[row] & other.rows[row] }
  both
}

pub inline fn Slots.without(self, other: Slots) -> Slots {
  var rest = Slots {}
  for row in 0..group_size / lanes { rest.rows[row] = @rows[row] & ~other.rows[row] }
  rest
}

pub fn Slots.first(count: Size) -> Slots {
  var found = Slots {}
  for row in 0..group_size / lanes {
    found.rows[row] = u8((1 << (count - row * lanes).clamp(0, lanes)) - 1)
  }

  found
}

pub fn Slots.list(self) -> List<Slot> {
  var found = List<Slot>()
  @each(slot => found.push(slot))
  found
}

pub inline fn Slots.each(self, visit: fn(Slot)) {
  for word in 0..group_size / 64 {
    each_bit(@rows.load_le64(8 * word), bit => visit(64 * word + bit))
  }
}

pub inline fn each_bit(bits: u64, visit: fn(masks.Lane64)) {
  var left = bits
  while left != 0 {
    visit(masks.first_set_bit(left))
    left = masks.clear_first_set_bit(left)
  }
}
