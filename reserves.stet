// Keeps places free for requests that ask for a scarce skill.

part of waitingroom

// The skills that a reserve is for. A room keeps them sorted and without repeats, so that each set
// of skills has one spelling.
pub type Reserve = List<Skill> where not it.is_empty()

// Keeps this many places free among the agents that have all of the skills. Only a request that
// lists any of them, or is past its overflow time, can take one. The skills may be in any order,
// and may repeat. Zero removes the reserve.
pub fn Room.set_reserve(edit self, skills: Reserve, places: Size) {
  claim every reserve, kept in @reserves {
    if are_same_skills(reserve, skills) { kept == places and places > 0 }
  }

  claim places == 0 or any reserve, _ in @reserves { are_same_skills(reserve, skills) }
  claim every other: Reserve {
    are_same_skills(other, skills) or @reserves.get(other) == (old @reserves).get(other)
  }

  var sorted = skills.sorted()
  sorted.dedup()
  prove is_ascending(sorted) and are_same_skills(sorted, skills)
  prove every reserve, _ in @reserves {
    if are_same_skills(reserve, skills) { reserve == sorted }
  } by {
    one_spelling(reserve, sorted)
  }

  if places == 0 { @reserves.swap_remove(sorted) } else { @reserves[sorted] = places }
}

// The reserves with no place to spare, by the id of each free agent whose places they hold.
type Holds = Map<Text, List<read Reserve>>

// The free agents who have each skill.
type Groups = Map<Str, List<read Seat>>

// A reserve with places to spare usually finds them among the first few agents, which is much
// cheaper than grouping them all. Once the search has cost two passes, each further reserve only
// looks at the agents who have its rarest skill, so that many reserves don't mean many passes.
fn Room.holds(self, free_seats: [read Seat], now: Moment) -> Holds {
  from self

  proved require every reserve, _ in @reserves { @are_candidates(free_seats, reserve, now) }
  claim @are_holds(result, now)

  var holds = Holds(), groups: Groups? = none, looks_left = 2 * free_seats.size
  for reserve, places in @reserves {
    invariant if groups is some(by_skill) { are_groups_of(free_seats, by_skill) }
    invariant every id, _ in @seats { holds_on(holds, id).all_distinct(done => done) }
    invariant every id, seat in @seats {
      every done in holds_on(holds, id) { not _rest.has(done) and @is_held_by(seat, done, now) }
    }

    invariant every id, seat in @seats {
      every done, _ in @reserves {
        if not _rest.has(done) and @is_held_by(seat, done, now) { holds_on(holds, id).has(done) }
      }
    }

    if groups is none and looks_left < 0 { groups = group_by_skill(free_seats) }
    candidates = if groups is some(by_skill) {
      smallest_group(by_skill, reserve)
    } else {
      free_seats
    }

    prove every skill in reserve {
      @are_candidates(with_skill(free_seats, skill), reserve, now)
    } by {
      any_group_will_do(self, free_seats, reserve, skill, now)
    }

    prove @are_candidates(candidates, reserve, now)
    (held, looks) = held_seats(candidates, reserve, places, now)
    if groups is none { looks_left -= looks }
    prove every id, seat in @seats {
      held.any(found => found.agent.id == id) == @is_held_by(seat, reserve, now)
    }

    add_holds(edit holds, held, reserve)
  }

  holds
}

fn add_holds(edit holds: Holds, seats: [read Seat], reserve: read Reserve) {
  from reserve

  proved require seats.all_distinct(seat => seat.agent.id)
  claim every id: Text {
    holds_on(holds, id)
      == holds_on(old holds, id)
        + if seats.any(seat => seat.agent.id == id) { [reserve] } else { [] }
  }

  holds.reserve(seats.size)
  for at, seat in seats {
    invariant every id: Text {
      holds_on(holds, id)
        == holds_on(old holds, id)
          + if seats[..at].any(seat => seat.agent.id == id) { [reserve] } else { [] }
    }

    holds.get_or_insert(seat.agent.id, []).push(reserve)
  }
}

fn group_by_skill(seats: [read Seat]) -> Groups {
  claim are_groups_of(seats, result)

  var groups = Groups()
  for at, seat in seats {
    invariant are_groups_of(seats[..at], groups)

    for skill in seat.agent.skills {
      invariant every other: Text {
        identical(
          group_of(groups, other),
          with_skill(seats[..at], other)
            + if seat.agent.skills.has(other) and not _rest.has(other) { [seat] } else { [] },
        )
      }

      groups.get_or_insert(skill, []).push(seat)
    }
  }

  groups
}

// The agents who have the rarest of a reserve's skills.
fn smallest_group(groups: Groups, reserve: Reserve) -> [read Seat] {
  claim any skill in reserve { identical(result, group_of(groups, skill)) }

  rarest = reserve.min_by(skill => groups.get(skill)?.size else 0) else panic("it has a skill")
  groups.get(rarest) else []
}

// Returns those of the agents who have all of a reserve's skills, or nobody if they have a place to
// spare, and how many agents it looked at.
fn held_seats(
  seats: [read Seat],
  reserve: Reserve,
  places: Size,
  now: Moment,
) -> (List<read Seat>, Size) {
  proved require every seat in seats { is_free(seat, now) }
  claim if seats.sum(seat => supply_of(seat, reserve, now)) <= places {
    identical(result.0, seats.filter(seat => has_all(seat.agent, reserve)))
  } else {
    result.0.is_empty()
  }

  var held = List<read Seat>(), wanted = places
  for at, seat in seats {
    invariant wanted == places - seats[..at].sum(done => supply_of(done, reserve, now))
    invariant identical(held, seats[..at].filter(done => has_all(done.agent, reserve)))

    if not reserve.all(skill => seat.agent.skills.has(skill)) { continue }
    free = seat.free_places(now)
    if free > wanted { return ([], at + 1) }
    wanted -= free
    held.push(seat)
  }

  (held, seats.size)
}

// Whether a reserve keeps the request from a free agent.
fn Ticket.is_kept_from(self, agent: Agent, holds: Holds, now: Moment) -> Bool {
  holds.get(agent.id) is some(held) and held.any(reserve => not @may_take_reserved(reserve, now))
}

// A kept place is never idle while a caller who needs only the reserve's skills waits, whichever of
// them it needs, unless another reserve covers the same agents or that agent has passed on it.
pub proof fn kept_place_serves_any_caller(
  room: Room,
  reserve: Reserve,
  ticket: Ticket,
  now: Moment,
) {
  require every other, _ in room.reserves {
    other == reserve or every _, seat in room.seats {
      not (has_all(seat.agent, reserve) and has_all(seat.agent, other))
    }
  }

  require not (ticket.request.required.is_empty() and ticket.request.preferred.is_empty())
  require every skill in ticket.request.required { reserve.has(skill) }
  require every wish in ticket.request.preferred { reserve.has(wish.skill) }
  claim every id, seat in room.seats {
    if supply_of(seat, reserve, now) > 0 and not is_in_retry_wait(ticket, id, now) {
      room.suits(seat, ticket, now)
    }
  }
}
