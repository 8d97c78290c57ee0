// Keeps places free for requests that ask for a scarce skill.

part of waitingroom

// Keeps this many places free among the agents that have a skill. Only a request that lists the
// skill, or is past its overflow time, can take one of them. Zero removes the reserve.
pub fn Room.set_reserve(edit self, skill: Str, places: Size) {
  claim (@reserves.get(skill) else 0) == places
  claim every other: Text {
    other == skill or @reserves.get(other) == (old @reserves).get(other)
  }

  if places == 0 { @reserves.swap_remove(skill) } else { @reserves[skill] = places }
}

// The skills that have no free places beyond their reserves.
fn Room.held_skills(self, now: Moment) -> List<Skill> {
  claim @are_held(result, now)

  @reserves.filter_map((skill, places) => {
    if @free_places_for(skill, now) <= places { skill } else { none }
  })
}

// The total is wide because a caller may give agents a huge capacity to mean no limit.
fn Room.free_places_for(self, skill: Str, now: Moment) -> i128 {
  claim result == supply(@seats, skill, now)

  var total: i128 = 0
  for _, seat in @seats {
    places = seat.free_places(now)
    if places > 0 and seat.agent.skills.has(skill) { total += places }
  }

  total
}
