// Targets are planned a group at a time, so that the work stays in the cache. Each has a slot in
// its group, which is one lane of one row.

import masks

pub const lanes = 8
pub type Lane = Int where 0 <= it < lanes
pub type Row = [F64; lanes]

// Whole words of bits hold a set of slots. Larger groups leave cores idle at the end of a batch.
const words = 7
pub const group_size = words * 64
type Word = Int where 0 <= it < words
pub type Slot = Int where 0 <= it < group_size

pub inline fn row_of(lane: fn(Lane) -> F64) -> Row {
  claim every k in 0..lanes { identical(result[k], lane(k)) }

  var row = [0.0; lanes]
  for k in 0..lanes { row[k] = lane(k) }
  row
}

// A bit for each lane of a row.
pub inline fn lanes_where(is_set: fn(Lane) -> Bool) -> u8 {
  claim every k in 0..lanes { has_bit(result, k) == is_set(k) }

  var found: u64 = 0
  for k in 0..lanes {
    found |= if is_set(k) { u64(1) << k } else { 0 }
  }

  u8.wrap(found)
}

// A bit for each lane that's below `count`.
pub inline fn first_lanes(count: Int) -> u8 {
  claim every k in 0..lanes { has_bit(result, k) == (k < count) }

  u8((1 << count.clamp(0, lanes)) - 1)
}

// A set of slots. Going through a set takes fewer wrong branches than testing each slot does.
pub data Slots { rows: [u8; group_size / lanes] = [0; group_size / lanes] }

pub inline fn Slots.has(self, slot: Slot) -> Bool {
  claim result == has_bit(@rows[slot / lanes], slot % lanes)

  (@rows[slot / lanes] >> (slot % lanes)) & 1 == 1
}

pub inline fn Slots.add(edit self, slot: Slot) {
  claim every other: Slot { @has(other) == (other == slot or (old self).has(other)) }

  @rows[slot / lanes] |= u8(1) << (slot % lanes)
}

pub inline fn Slots.remove(edit self, slot: Slot) {
  claim every other: Slot { @has(other) == (other != slot and (old self).has(other)) }

  @rows[slot / lanes] &= ~(u8(1) << (slot % lanes))
}

// A bit for each of 64 slots.
inline fn Slots.word(self, word: Int) -> u64 {
  require 0 <= word < words
  claim every bit in 0..64 { has_bit(result, bit) == @has(64 * word + bit) }

  @rows.load_le64(8 * word)
}

pub inline fn Slots.is_empty(self) -> Bool {
  claim if result {
    every slot: Slot { not @has(slot) }
  }

  var any: u64 = 0
  for word in 0..words { any |= @word(word) }
  any == 0
}

pub inline fn Slots.among(self, other: Slots) -> Slots {
  claim every slot: Slot { result.has(slot) == (@has(slot) and other.has(slot)) }

  var both = Slots {}
  for row in 0..group_size / lanes { both.rows[row] = @rows[row] & other.rows[row] }
  both
}

pub inline fn Slots.without(self, other: Slots) -> Slots {
  claim every slot: Slot { result.has(slot) == (@has(slot) and not other.has(slot)) }

  var rest = Slots {}
  for row in 0..group_size / lanes { rest.rows[row] = @rows[row] & ~other.rows[row] }
  rest
}

pub inline fn Slots.all() -> Slots {
  claim every slot: Slot { result.has(slot) }

  Slots { rows: [u8.max_value(); group_size / lanes] }
}

pub fn Slots.first(count: Size) -> Slots {
  claim every slot: Slot { result.has(slot) == (slot < count) }

  var found = Slots {}
  for row in 0..group_size / lanes { found.rows[row] = first_lanes(count - row * lanes) }

  found
}

// Lists the slots that are below `count`.
pub fn Slots.list(self, count: Size = group_size) -> List<Slot> {
  claim result.all(slot => slot < count)
  claim every slot: Slot { result.has(slot) == (@has(slot) and slot < count) }

  var found = List<Slot>()
  for slot in @each(count) {
    invariant every other: Slot {
      (@has(other) and other < count) == (found.has(other) or _rest.has(other))
    }

    found.push(slot)
  }

  found
}

// Goes through the slots that are below `count`.
pub inline fn Slots.each(self, count: Size) -> SlotsLeft {
  claim every slot: Slot { result.has(slot) == (@has(slot) and slot < count) }

  SlotsLeft { slots: self, count, word: 0, bits: @word(0) }
}

// The slots that a loop has still to visit: some bits of one word, and all of the later words.
// There are at most `room` of them, which shows that the loop ends.
pub type SlotsLeft { slots: Slots, count: Size, word: Word, bits: u64, room: Size = group_size }
  claim @room >= group_size - 64 * @word - masks.first_set_bit(@bits)

pub spec fn SlotsLeft.has(self, slot: Slot) -> Bool {
  if slot >= @count { return false }
  if slot / 64 == @word {
    has_bit(@bits, slot % 64)
  } else {
    slot / 64 > @word and @slots.has(slot)
  }
}

pub SlotsLeft is Iterator {
  inline fn next(edit self) -> Slot? {
    claim every slot: Slot { (old self).has(slot) == (@has(slot) or result == slot) }
    claim if result is some(slot) {
      not @has(slot)
    } else {
      every slot: Slot { not @has(slot) }
    }

    claim result is none or @room < old @room

    while @bits == 0 {
      invariant @room >= group_size - 64 * @word - masks.first_set_bit(@bits)

      if @word == words - 1 { return none }
      @word += 1
      @bits = @slots.word(@word)
    }

    bit = masks.first_set_bit(@bits)
    if 64 * @word + bit >= @count or @room == 0 { return none }
    @bits = masks.clear_first_set_bit(@bits)
    @room -= 1
    64 * @word + bit
  }
}

// Goes through the positions of a word's set bits that are below `end`.
pub inline fn each_bit(bits: u64, end: Size) -> Bits { Bits { left: bits, end } }

pub data Bits { left: u64, end: Size }

pub spec fn Bits.has(self, k: Int) -> Bool { k < @end and has_bit(@left, k) }

pub Bits is Iterator {
  inline fn next(edit self) -> masks.Lane64? {
    claim result is none or @left < old @left
    claim every k in 0..64 { (old self).has(k) == (@has(k) or result == k) }
    claim if result is some(k) {
      not @has(k)
    } else {
      every k in 0..64 { not @has(k) }
    }

    if @left == 0 { return none }
    bit = masks.first_set_bit(@left)
    if bit >= @end { return none }
    @left = masks.clear_first_set_bit(@left)
    bit
  }
}
