// Keeps places free for requests that ask for a scarce skill.

part of waitingroom

// The skills that a reserve is for. A room keeps them sorted and without repeats, so that each set
// of skills has one spelling.
pub type Reserve = List<Skill> where not it.is_empty()

// Keeps this many places free among the agents that have all of the skills. Only a request that
// lists any of them, or is past its overflow time, can take one. The skills may be in any order,
// and may repeat. Zero removes the reserve.
pub fn Room.set_reserve(edit self, skills: Reserve, places: Size) {
  claim every reserve, kept in @reserves {
    if are_same_skills(reserve, skills) { kept == places and places > 0 }
  }

  claim places == 0 or any reserve, _ in @reserves { are_same_skills(reserve, skills) }
  claim every other: Reserve {
    are_same_skills(other, skills) or @reserves.get(other) == (old @reserves).get(other)
  }

  var sorted = skills.sorted()
  sorted.dedup()
  if places == 0 { @reserves.swap_remove(sorted) } else { @reserves[sorted] = places }
}

// The reserves with no place to spare, by the id of each free agent whose places they hold.
type Holds = Map<Str, List<read Reserve>>

// Each reserve only looks at the free agents who have its rarest skill, so that many reserves don't
// mean many passes over all the agents.
fn Room.holds(self, now: Moment) -> Holds {
  claim @are_holds(result, now)

  var holds = Holds()
  if @reserves.is_empty() { return holds }
  groups = group_by_skill(@free_seats(now))
  for reserve, places in @reserves {
    rarest = reserve.min_by(skill => groups.get(skill)?.size else 0) else panic("it has a skill")
    candidates = groups.get(rarest) else continue
    for seat in held_seats(candidates, reserve, places, now) {
      holds.get_or_insert(seat.agent.id, []).push(reserve)
    }
  }

  holds
}

// The agents who have each skill.
fn group_by_skill(seats: [read Seat]) -> Map<Str, List<read Seat>> {
  var groups = Map<Str, List<read Seat>>()
  for seat in seats {
    for skill in seat.agent.skills { groups.get_or_insert(skill, []).push(seat) }
  }

  groups
}

// Those of the agents who have all of a reserve's skills, or nobody if they have a place to spare.
fn held_seats(seats: [read Seat], reserve: Reserve, places: Size, now: Moment) -> List<read Seat> {
  var held = List<read Seat>(), wanted = places
  for seat in seats {
    if not reserve.all(skill => seat.agent.skills.has(skill)) { continue }
    free = seat.free_places(now)
    if free > wanted { return [] }
    wanted -= free
    held.push(seat)
  }

  held
}

// Whether a reserve keeps the request from a free agent.
fn Ticket.is_kept_from(self, agent: Agent, holds: Holds, now: Moment) -> Bool {
  holds.get(agent.id) is some(held) and held.any(reserve => not @may_take_reserved(reserve, now))
}
