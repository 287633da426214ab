// Words for the invariants in solve.stet and search.stet.

part of solve

// The profile that a slot should get.
spec fn answer_in(from: Departure, goals: [Goals], slot: Slot) -> Profile {
  require slot < goals.size * lanes

  profile_for(
    from,
    goals[slot / lanes].position[slot % lanes],
    goals[slot / lanes].speed[slot % lanes],
  )
}

spec fn is_solved(from: Departure, goals: [Goals], profiles: [Profiles], slot: Slot) -> Bool {
  slot < goals.size * lanes
    and slot < profiles.size * lanes
    and identical(profiles[slot / lanes].get(from, slot % lanes), answer_in(from, goals, slot))
}

// These slots are solved, and so are all that were before.
spec fn are_solved(
  from: Departure,
  goals: [Goals],
  before: [Profiles],
  now: [Profiles],
  slots: [Slot],
) -> Bool {
  (every slot in slots { is_solved(from, goals, now, slot) }) and every slot: Slot {
    if is_solved(from, goals, before, slot) { is_solved(from, goals, now, slot) }
  }
}

spec fn is_search_for(from: Departure, goals: [Goals], slot: Slot, search: Search) -> Bool {
  (row, k) = (slot / lanes, slot % lanes)
  row < goals.size and identical(search, Search(from, goals[row].position[k], goals[row].speed[k]))
}

// Each search will stop where it would have at first.
spec fn are_on_course(drive: Drive, now: [Searches], first: [Searches]) -> Bool {
  now.size == first.size and every row in 0..now.size {
    every k in 0..lanes {
      identical(converged(drive, now[row].get(k)), converged(drive, first[row].get(k)))
    }
  }
}
