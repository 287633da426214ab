// Words for the invariants in solve.stet and search.stet.

part of solve

spec fn is_solved(from: Departure, goals: [Goals], profiles: [Profiles], slot: Int) -> Bool {
  (row, k) = (slot / lanes, slot % lanes)
  0 <= slot
    and row < goals.size
    and row < profiles.size
    and identical(
      profiles[row].get(from, k),
      profile_for(from, goals[row].position[k], goals[row].speed[k]),
    )
}

// A slot is solved already, unless it's marked as too short to cruise.
spec fn is_begun(
  from: Departure,
  goals: [Goals],
  profiles: [Profiles],
  slot: Int,
  is_short: Bool,
) -> Bool {
  (row, k) = (slot / lanes, slot % lanes)
  0 <= slot
    and row < goals.size
    and is_short
      == (cruising_shape(from, goals[row].position[k], goals[row].speed[k]).shortfall <= 0.0)
    and (is_short or is_solved(from, goals, profiles, slot))
}

spec fn is_search_for(from: Departure, goals: [Goals], slot: Slot, search: Search) -> Bool {
  (row, k) = (slot / lanes, slot % lanes)
  row < goals.size and identical(search, Search(from, goals[row].position[k], goals[row].speed[k]))
}

// Each search will stop where it would have at first.
spec fn are_on_course(drive: Drive, now: [Searches], first: [Searches]) -> Bool {
  now.size == first.size and every row in 0..now.size {
    every k in 0..lanes {
      identical(settled(drive, now[row].get(k)), settled(drive, first[row].get(k)))
    }
  }
}
