// Keeps places free for requests that ask for a scarce skill.

part of waitingroom

// Keeps this many places free among the agents that have a skill. Only a request that lists the
// skill, or is past its overflow time, can take one of them. Zero removes the reserve.
pub fn Room.set_reserve(edit self, skill: Str, places: Size) {
  claim (@reserves.get(skill) else 0) == places
  claim every other: Text {
    other == skill or @reserves.get(other) == (old @reserves).get(other)
  }

  if places == 0 { @reserves.swap_remove(skill) } else { @reserves[skill] = places }
}

// The skills that have no free places beyond their reserves. This looks over the agents once,
// however many reserves there are.
fn Room.held_skills(self, now: Moment) -> Set<Skill> {
  claim @are_held(result, now)

  var unfilled = copy @reserves
  for _, seat in @seats {
    invariant every skill: Text {
      is_left_of(
        @reserves.get(skill),
        supply(@seats, skill, now)
          - _rest.entry_list().sum(entry => supply_of(entry.value, skill, now)),
        unfilled.get(skill),
      )
    }

    places = seat.free_places(now)
    if places > 0 { fill_reserves(edit unfilled, seat.agent.skills, places) }
  }

  Set.of(unfilled.keys())
}

// Counts an agent's free places toward its skills' reserves, and drops those with a place to spare.
fn fill_reserves(edit unfilled: Map<Skill, Size>, skills: Set<Skill>, places: Size) {
  claim every skill: Text {
    is_left_of(
      (old unfilled).get(skill),
      if skills.has(skill) { places } else { 0 },
      unfilled.get(skill),
    )
  }

  if unfilled.is_empty() { return }
  for skill in skills {
    invariant every other: Text {
      is_left_of(
        (old unfilled).get(other),
        if skills.has(other) and not _rest.has(other) { places } else { 0 },
        unfilled.get(other),
      )
    }

    wanted = unfilled.get(skill) else continue
    if places > wanted { unfilled.swap_remove(skill) } else { unfilled[skill] = wanted - places }
  }
}

// What a reserve still wants once these places are counted, or none if it has a place to spare.
spec fn is_left_of(reserve: Size?, places: Int, left: Size?) -> Bool {
  if reserve is some(wanted) and places <= wanted {
    left is some(n) and n == wanted - places
  } else {
    left is none
  }
}

// Whether a held reserve keeps the request from an agent with these skills. Either set may be
// large, so this goes through the smaller.
fn Ticket.is_kept_from(self, skills: Set<Skill>, held: Set<Skill>, now: Moment) -> Bool {
  if held.size <= skills.size {
    held.any(skill => skills.has(skill) and not @may_take_reserved(skill, now))
  } else {
    skills.any(skill => held.has(skill) and not @may_take_reserved(skill, now))
  }
}
