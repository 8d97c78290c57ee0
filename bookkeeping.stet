// What the prover needs to follow the code from one step to the next. Nothing here is compiled, and
// none of it is a rule that a user relies on. Those are in rules.stet.

part of waitingroom

// ---- Counting the places that assign has used ----

// Each assignment has used up one place of its agent, and no other place has come or gone.
spec fn used_places(before: Room, assignments: [Assignment], after: Room, now: Moment) -> Bool {
  (every id, seat in after.seats {
    before.seats.get(id) is some(was) and seat.load == was.load + given_to(assignments, id)
  })
    and every reserve: Reserve {
      supply(after.seats, reserve, now)
        == supply(before.seats, reserve, now) - before.places_taken(assignments, reserve)
    }
}

// Counting the earlier assignments gives the same answers as looking at the room that they left.
proof fn same_suitability(before: Room, earlier: [Assignment], after: Room, now: Moment) {
  require only_assigned(before, after), used_places(before, earlier, after, now)
  claim every id, seat in before.seats {
    every request_id, ticket in before.tickets {
      before.suits_after(earlier, seat, ticket, now)
        == after.suits(after.seats[id], after.tickets[request_id], now)
    }
  }
}

// ---- What a search knows about the free agents ----

// They list just the free agents, with the reserves that hold them, and all of their skills.
spec fn Room.are_openings(self, openings: Openings, now: Moment) -> Bool {
  (every seat in openings.seats {
    is_free(seat, now) and identical(@seats.get(seat.agent.id), some(seat))
  })
    and (every _, seat in @seats {
      if is_free(seat, now) {
        any found in openings.seats { identical(found, seat) }
      }
    })
    and @are_holds(openings.holds, now)
    and every seat in openings.seats {
      every skill in seat.agent.skills { openings.free_skills.has(skill) }
    }
}

// Each agent is listed with just the reserves that hold its places, once each.
spec fn Room.are_holds(self, holds: Holds, now: Moment) -> Bool {
  every _, seat in @seats { @are_holds_on(seat, holds, now) }
}

spec fn Room.are_holds_on(self, seat: Seat, holds: Holds, now: Moment) -> Bool {
  held = holds_on(holds, seat.agent.id)
  held.all_distinct(reserve => reserve)
    and (every reserve in held { @is_held_by(seat, reserve, now) })
    and every reserve, _ in @reserves {
      if @is_held_by(seat, reserve, now) { held.has(reserve) }
    }
}

spec fn holds_on(holds: Holds, agent_id: Str) -> [read Reserve] { holds.get(agent_id) else [] }

// Whether a free agent suits the request, given the reserves that have no place to spare.
spec fn may_go_to(ticket: Ticket, seat: Seat, holds: Holds, now: Moment) -> Bool {
  is_eligible(seat.agent, ticket, now)
    and every reserve in holds_on(holds, seat.agent.id) { is_entitled(ticket, reserve, now) }
}

proof fn holds_decide(room: Room, holds: Holds, ticket: Ticket, now: Moment) {
  require room.are_holds(holds, now)
  claim every _, seat in room.seats {
    room.suits(seat, ticket, now) == (is_free(seat, now) and may_go_to(ticket, seat, holds, now))
  }
}

// The parts of a rank that comes_before speaks of are the agent's.
spec fn is_rank_of(rank: Rank, agent: Agent, ticket: Ticket) -> Bool {
  rank.has_passed == ticket.passes.has(agent.id)
    and rank.last_pass == (ticket.passes.get(agent.id) else Moment.epoch())
    and rank.versatility == agent.skills.size
}

// ---- The agents that a reserve has to look at ----

// These are free agents, once each, and include all that count toward the reserve.
spec fn Room.are_candidates(self, seats: [read Seat], reserve: Reserve, now: Moment) -> Bool {
  seats.all_distinct(seat => seat.agent.id)
    and (every seat in seats {
      is_free(seat, now) and identical(@seats.get(seat.agent.id), some(seat))
    })
    and (every id, seat in @seats {
      if is_free(seat, now) and has_all(seat.agent, reserve) {
        any found in seats { found.agent.id == id }
      }
    })
    and seats.sum(seat => supply_of(seat, reserve, now)) == supply(@seats, reserve, now)
}

spec fn are_groups_of(seats: [read Seat], groups: Groups) -> Bool {
  every skill: Text { identical(group_of(groups, skill), with_skill(seats, skill)) }
}

spec fn group_of(groups: Groups, skill: Str) -> [read Seat] { groups.get(skill) else [] }

spec fn with_skill(seats: [read Seat], skill: Str) -> [read Seat] {
  seats.filter(seat => seat.agent.skills.has(skill))
}

// Leaving out the agents who lack one of a reserve's skills loses none of its places.
proof fn any_group_will_do(
  room: Room,
  seats: [read Seat],
  reserve: Reserve,
  skill: Skill,
  now: Moment,
) {
  require room.are_candidates(seats, reserve, now), reserve.has(skill)
  claim room.are_candidates(with_skill(seats, skill), reserve, now)
}

// ---- Lists of skills ----

// A set of skills can only be sorted in one way.
proof fn one_spelling(reserve: [Skill], other: [Skill]) {
  require is_ascending(reserve), is_ascending(other)
  claim if are_same_skills(reserve, other) { reserve == other }

  if are_same_skills(reserve, other) { same_members_sorted(reserve, other, (a, b) => a < b) }
}

// These are just the skills that the request prefers, each with the longest of its waits.
spec fn are_waits_of(request: Request, waits: Map<Skill, Wait>) -> Bool {
  (every wish in request.preferred {
    waits.get(wish.skill) is some(wait) and wait >= wish.drop_after
  })
    and every skill, wait in waits {
      any wish in request.preferred { wish.skill == skill and wish.drop_after == wait }
    }
}
