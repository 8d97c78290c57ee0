// Keeps places free for requests that ask for a scarce skill.

part of waitingroom

// The skills that a reserve is for. A room keeps them sorted and without repeats, so that each set
// of skills has one spelling.
pub type Reserve = List<Skill> where not it.is_empty()

// Keeps this many places free among the agents that have all of the skills. Only a request that
// lists any of them, or is past its overflow time, can take one. The skills may be in any order,
// and may repeat. Zero removes the reserve.
pub fn Room.set_reserve(edit self, skills: Reserve, places: Size) {
  claim every reserve, kept in @reserves {
    if are_same_skills(reserve, skills) { kept == places and places > 0 }
  }

  claim places == 0 or any reserve, _ in @reserves { are_same_skills(reserve, skills) }
  claim every other: Reserve {
    are_same_skills(other, skills) or @reserves.get(other) == (old @reserves).get(other)
  }

  var sorted = skills.sorted()
  sorted.dedup()
  if places == 0 { @reserves.swap_remove(sorted) } else { @reserves[sorted] = places }
}

// The reserves with no place to spare, by the id of each free agent whose places they hold.
type Holds = Map<Text, List<read Reserve>>

// The free agents who have each skill.
type Groups = Map<Str, List<read Seat>>

// A reserve with places to spare usually finds them among the first few agents, which is much
// cheaper than grouping them all. Once the search has cost two passes, each further reserve only
// looks at the agents who have its rarest skill, so that many reserves don't mean many passes.
fn Room.holds(self, free_seats: [read Seat], now: Moment) -> Holds {
  claim @are_holds(result, now)

  var holds = Holds(), groups: Groups? = none, looks_left = 2 * free_seats.size
  for reserve, places in @reserves {
    if groups is none and looks_left < 0 { groups = group_by_skill(free_seats) }
    candidates = if groups is some(by_skill) {
      smallest_group(by_skill, reserve)
    } else {
      free_seats
    }

    (held, looks) = held_seats(candidates, reserve, places, now)
    if groups is none { looks_left -= looks }
    holds.reserve(held.size)
    for seat in held { holds.get_or_insert(seat.agent.id, []).push(reserve) }
  }

  holds
}

fn group_by_skill(seats: [read Seat]) -> Groups {
  var groups = Groups()
  for seat in seats {
    for skill in seat.agent.skills { groups.get_or_insert(skill, []).push(seat) }
  }

  groups
}

// The agents who have the rarest of a reserve's skills.
fn smallest_group(groups: Groups, reserve: Reserve) -> [read Seat] {
  rarest = reserve.min_by(skill => groups.get(skill)?.size else 0) else panic("it has a skill")
  groups.get(rarest) else []
}

// Returns those of the agents who have all of a reserve's skills, or nobody if they have a place to
// spare, and how many agents it looked at.
fn held_seats(
  seats: [read Seat],
  reserve: Reserve,
  places: Size,
  now: Moment,
) -> (List<read Seat>, Size) {
  var held = List<read Seat>(), wanted = places
  for at, seat in seats {
    if not reserve.all(skill => seat.agent.skills.has(skill)) { continue }
    free = seat.free_places(now)
    if free > wanted { return ([], at + 1) }
    wanted -= free
    held.push(seat)
  }

  (held, seats.size)
}

// Whether a reserve keeps the request from a free agent.
fn Ticket.is_kept_from(self, agent: Agent, holds: Holds, now: Moment) -> Bool {
  holds.get(agent.id) is some(held) and held.any(reserve => not @may_take_reserved(reserve, now))
}
