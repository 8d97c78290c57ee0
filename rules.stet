// The rules that a user relies on, as the claims state them. The sections follow NOTES.md, and use
// its rules' numbers. What only the prover needs is in bookkeeping.stet.
//
// Nothing here is compiled. These don't call the code's helpers, so that one slip can't change both
// a rule and the code that it checks.

part of waitingroom

// ---- Who may take a request (rules 1 to 4) ----
// Rule 1 is has_required, 2 is has_preferred, 3 is is_in_retry_wait, and 4 is is_free. They're
// claimed of assign and transfer, and a claim on Room holds accepting to rule 1.

spec fn Room.suits(self, seat: Seat, ticket: Ticket, now: Moment) -> Bool {
  is_eligible(seat.agent, ticket, now)
    and is_free(seat, now)
    and @spares_reserves(seat.agent, ticket, now)
}

// The request could go to the agent, if it had a place that's free and not reserved.
spec fn is_eligible(agent: Agent, ticket: Ticket, now: Moment) -> Bool {
  has_required(agent, ticket.request)
    and has_preferred(agent, ticket, now)
    and not is_in_retry_wait(ticket, agent.id, now)
}

spec fn has_required(agent: Agent, request: Request) -> Bool {
  every skill in request.required { agent.skills.has(skill) }
}

// The agent has each preferred skill whose wait isn't over.
spec fn has_preferred(agent: Agent, ticket: Ticket, now: Moment) -> Bool {
  every wish in ticket.request.preferred {
    agent.skills.has(wish.skill) or now - ticket.since >= wish.drop_after
  }
}

// The agent has passed on the request, and that retry wait isn't over.
spec fn is_in_retry_wait(ticket: Ticket, agent_id: Str, now: Moment) -> Bool {
  ticket.passes.get(agent_id) is some(passed_at) and now - passed_at < ticket.request.retry_after
}

spec fn is_free(seat: Seat, now: Moment) -> Bool {
  seat.load < seat.agent.capacity
    and not seat.is_paused
    and if seat.rests_until is some(end) { end <= now } else { true }
}

spec fn Room.can_serve(self, ticket: Ticket, now: Moment) -> Bool {
  any _, seat in @seats { @suits(seat, ticket, now) }
}

spec fn Room.can_serve_any(self, now: Moment) -> Bool {
  any _, ticket in @tickets { ticket.agent is none and @can_serve(ticket, now) }
}

// Now that it has the request, the agent isn't overloaded, and hasn't been made to take back what
// it has just turned down. This is a second check, so it uses none of the other terms.
spec fn Room.is_harmless(self, made: Assignment, now: Moment) -> Bool {
  @tickets.get(made.request) is some(ticket)
    and @seats.get(made.agent) is some(seat)
    and seat.load <= seat.agent.capacity
    and every passer, passed_at in ticket.passes {
      passer != made.agent or now - passed_at >= ticket.request.retry_after
    }
}

// ---- Reserves (rule 5) ----
// The rule is spares_reserves for assign, and would_break, under Transfers, for transfer.

// Taking one of the agent's places leaves each reserve whole, unless the request is entitled to it.
spec fn Room.spares_reserves(self, agent: Agent, ticket: Ticket, now: Moment) -> Bool {
  every reserve, places in @reserves {
    if has_all(agent, reserve) and not is_entitled(ticket, reserve, now) {
      supply(@seats, reserve, now) - 1 >= places
    }
  }
}

// The request asks for one of the reserve's skills, or is past its overflow time.
spec fn is_entitled(ticket: Ticket, reserve: Reserve, now: Moment) -> Bool {
  (any skill in reserve { asks_for(ticket.request, skill) })
    or (ticket.request.overflow_after is some(wait) and now - ticket.since >= wait)
}

spec fn asks_for(request: Request, skill: Skill) -> Bool {
  request.required.has(skill) or any wish in request.preferred { wish.skill == skill }
}

spec fn has_all(agent: Agent, reserve: Reserve) -> Bool {
  every skill in reserve { agent.skills.has(skill) }
}

// How many requests the agents who have all of a reserve's skills could take at once.
spec fn supply(seats: Map<Text, Seat>, reserve: Reserve, now: Moment) -> Int {
  seats.values().sum(seat => supply_of(seat, reserve, now))
}

spec fn supply_of(seat: Seat, reserve: Reserve, now: Moment) -> Int {
  if is_free(seat, now) and has_all(seat.agent, reserve) {
    seat.agent.capacity - seat.load
  } else {
    0
  }
}

// Each reserve keeps all its places, or loses none if it was short already, unless one of the
// requests was entitled to it. This is a second check, of a whole call.
spec fn kept_reserves(before: Room, assignments: [Assignment], after: Room, now: Moment) -> Bool {
  every reserve, places in after.reserves {
    supply(after.seats, reserve, now) >= min(places, supply(before.seats, reserve, now))
      or any made in assignments {
        before.tickets.get(made.request) is some(ticket) and is_entitled(ticket, reserve, now)
      }
  }
}

spec fn are_same_skills(some_skills: [Skill], others: [Skill]) -> Bool {
  (every skill in some_skills { others.has(skill) })
    and every skill in others { some_skills.has(skill) }
}

spec fn is_ascending(skills: [Skill]) -> Bool {
  every j in 0..skills.size {
    every i in 0..j { skills[i] < skills[j] }
  }
}

// ---- Assigning (rules 6 and 7) ----
// Rule 6 is may_follow. Rule 7 is made_just and can_serve_any, with the claims on Room and on
// transfer.

// Once the earlier assignments have been made, the request is still waiting, the agent suits it, no
// agent that suits it comes before this one, and no agent suits a request that waits ahead of it.
spec fn Room.may_follow(self, earlier: [Assignment], made: Assignment, now: Moment) -> Bool {
  @tickets.get(made.request) is some(ticket)
    and @seats.get(made.agent) is some(chosen)
    and waits_after(earlier, made.request, ticket)
    and @suits_after(earlier, chosen, ticket, now)
    and (every _, seat in @seats {
      if @suits_after(earlier, seat, ticket, now) {
        not comes_before(seat.agent, chosen.agent, ticket)
      }
    })
    and every id, other in @tickets {
      if waits_after(earlier, id, other) and is_ahead(other, ticket) {
        every _, seat in @seats { not @suits_after(earlier, seat, other, now) }
      }
    }
}

// It has waited longer than the other, or just as long and was added first.
spec fn is_ahead(ticket: Ticket, other: Ticket) -> Bool {
  ticket.since < other.since
    or (ticket.since == other.since and ticket.added_event < other.added_event)
}

// An agent who has never passed on the request comes first, and then the one whose latest retry
// wait ended first. Between agents who are alike in that, the one with fewer skills does.
spec fn comes_before(agent: Agent, other: Agent, ticket: Ticket) -> Bool {
  end = retry_time(ticket, agent.id)
  other_end = retry_time(ticket, other.id)
  if end == other_end {
    agent.skills.size < other.skills.size
  } else {
    end is none or (end is some(time) and other_end is some(other_time) and time < other_time)
  }
}

// The agent suits the request, and no agent that suits it comes before this one.
spec fn Room.is_best_for(self, seat: Seat, ticket: Ticket, now: Moment) -> Bool {
  @suits(seat, ticket, now) and every _, other in @seats {
    if @suits(other, ticket, now) { not comes_before(other.agent, seat.agent, ticket) }
  }
}

// The agent has passed on the request before, and one who hasn't is left idle though it suits it.
// This is a second check of comes_before.
spec fn Room.overlooks_untried_agent(self, made: Assignment, now: Moment) -> Bool {
  @tickets.get(made.request) is some(ticket)
    and ticket.passes.has(made.agent)
    and any id, seat in @seats { not ticket.passes.has(id) and @suits(seat, ticket, now) }
}

spec fn waits_after(earlier: [Assignment], request_id: Str, ticket: Ticket) -> Bool {
  ticket.agent is none and not earlier.any(done => done.request == request_id)
}

// The agent would still suit the request once the earlier assignments had been made.
spec fn Room.suits_after(
  self,
  earlier: [Assignment],
  seat: Seat,
  ticket: Ticket,
  now: Moment,
) -> Bool {
  is_eligible(seat.agent, ticket, now)
    and is_free(seat, now)
    and seat.load + given_to(earlier, seat.agent.id) < seat.agent.capacity
    and every reserve, places in @reserves {
      if has_all(seat.agent, reserve) and not is_entitled(ticket, reserve, now) {
        supply(@seats, reserve, now) - @places_taken(earlier, reserve) - 1 >= places
      }
    }
}

spec fn given_to(assignments: [Assignment], agent_id: Str) -> Int {
  assignments.count(made => made.agent == agent_id)
}

// How many of these assignments went to agents who have all of the reserve's skills.
spec fn Room.places_taken(self, assignments: [Assignment], reserve: Reserve) -> Int {
  assignments.count(made => @seats.get(made.agent) is some(seat) and has_all(seat.agent, reserve))
}

// The rooms differ by these assignments, and by nothing else.
spec fn made_just(before: Room, assignments: [Assignment], after: Room, now: Moment) -> Bool {
  only_assigned(before, after)
    and (every made in assignments { after.has_given(made, now) })
    and every id, ticket in before.tickets {
      identical(after.tickets.get(id), some(ticket))
        or any made in assignments { made.request == id }
    }
}

// The agent is carrying the request. It's an offer just if the agent has an answer time, and lapses
// when that has passed.
spec fn Room.has_given(self, made: Assignment, now: Moment) -> Bool {
  @tickets.get(made.request) is some(ticket)
    and @seats.get(made.agent) is some(seat)
    and ticket.agent == made.agent
    and if seat.agent.answer_within is some(wait) {
      ticket.lapses_at == now + wait
    } else {
      ticket.lapses_at is none
    }
}

// The rooms have the same agents, requests and reserves, and differ only in what has been given
// out.
spec fn only_assigned(before: Room, after: Room) -> Bool {
  identical(after.reserves, before.reserves)
    and (every id: Text { after.seats.has(id) == before.seats.has(id) })
    and (every id: Text { after.tickets.has(id) == before.tickets.has(id) })
    and (every id, seat in after.seats {
      before.seats.get(id) is some(was)
        and identical(seat.agent, was.agent)
        and seat.is_paused == was.is_paused
        and seat.rests_until == was.rests_until
        and seat.load >= was.load
    })
    and every id, ticket in after.tickets {
      before.tickets.get(id) is some(was)
        and identical(ticket.request, was.request)
        and ticket.since == was.since
        and ticket.added_event == was.added_event
        and identical(ticket.passes, was.passes)
        and (was.agent is none or ticket.agent == was.agent)
    }
}

// ---- Reports (rule 8) ----
// An accept succeeds just if may_accept, a decline if may_answer, and a finish if has_accepted,
// which a transfer needs too.

// What an agent can tell the room about a request. A transfer names the colleague.
spec type Report = accept | decline | finish | transfer(Str)

spec fn Room.has_accepted(self, request_id: Str, agent_id: Str) -> Bool {
  @tickets.get(request_id) is some(ticket) and ticket.agent == agent_id and ticket.lapses_at is none
}

// The agent is carrying the request, and has either accepted it or still has time to.
spec fn Room.may_answer(self, request_id: Str, agent_id: Str, now: Moment) -> Bool {
  @tickets.get(request_id) is some(ticket)
    and ticket.agent == agent_id
    and not is_lapsed(ticket, now)
}

// The agent may answer, and has the required skills unless it has accepted the request already.
spec fn Room.may_accept(self, request_id: Str, agent_id: Str, now: Moment) -> Bool {
  @may_answer(request_id, agent_id, now)
    and (@has_accepted(request_id, agent_id)
      or (@seats.get(agent_id) is some(seat)
        and has_required(seat.agent, @tickets[request_id].request)))
}

spec fn is_lapsed(ticket: Ticket, now: Moment) -> Bool {
  ticket.lapses_at is some(end) and now >= end
}

// The one order of refusals. Given that a report is refused, this is the first reason that applies.
spec fn Room.is_reason_to_refuse(
  self,
  refusal: Refusal,
  report: Report,
  request_id: Str,
  agent_id: Str,
  now: Moment,
) -> Bool {
  ticket = @tickets.get(request_id) else return refusal is :unknown_request(id) and id == request_id
  if ticket.agent is none { return refusal is :still_waiting(id) and id == request_id }
  if ticket.agent != agent_id {
    return refusal is :not_with_agent(id, named) and id == request_id and named == agent_id
  }

  carrier = @seats.get(agent_id) else return false
  match report {
    :finish | :transfer(_) if ticket.lapses_at is not none =>
      refusal is :not_accepted(id) and id == request_id
    :accept | :decline if is_lapsed(ticket, now) =>
      refusal is :offer_lapsed(id) and id == request_id
    :accept => {
      refusal is :cannot_take(id, named, :lacks_required(missing))
        and id == request_id
        and named == agent_id
        and are_missing_from(carrier.agent.skills, ticket.request, missing)
    }
    :transfer(colleague_id) if not @seats.has(colleague_id) =>
      refusal is :unknown_agent(id) and id == colleague_id
    :transfer(colleague_id) => {
      refusal is :cannot_take(id, named, hindrance)
        and id == request_id
        and named == colleague_id
        and @is_hindered_by(@seats[colleague_id], carrier, ticket, hindrance, now)
    }
    :finish | :decline => false
  }
}

// ---- Transfers (rules 1 to 5 again) ----

// The colleague is someone else, who is eligible and has a free place. No reserve would be broken.
spec fn Room.may_take_over(
  self,
  colleague: Seat,
  carrier: Seat,
  ticket: Ticket,
  now: Moment,
) -> Bool {
  colleague.agent.id != carrier.agent.id
    and is_eligible(colleague.agent, ticket, now)
    and is_free(colleague, now)
    and every reserve, _ in @reserves { not @would_break(colleague, carrier, ticket, reserve, now) }
}

// The transfer would leave the reserve both short and worse off, and the request isn't entitled to
// it.
spec fn Room.would_break(
  self,
  colleague: Seat,
  carrier: Seat,
  ticket: Ticket,
  reserve: Reserve,
  now: Moment,
) -> Bool {
  @reserves.get(reserve) is some(places)
    and not is_entitled(ticket, reserve, now)
    and supply(@seats, reserve, now)
        + supply_gained(carrier, carrier.load - 1, reserve, now)
        + supply_gained(colleague, colleague.load + 1, reserve, now)
      < min(places, supply(@seats, reserve, now))
}

// How many free places a reserve would gain if the agent had this load instead.
spec fn supply_gained(seat: Seat, load: Int, reserve: Reserve, now: Moment) -> Int {
  supply_of(Seat { ..seat, load }, reserve, now) - supply_of(seat, reserve, now)
}

// ---- Passes, misses and rests (rules 9 and 10) ----
// Rule 9 is is_line_of for remove_agent, and is_line_where for take_back. Rule 10 is
// rest_after_finishing and has_missed, with the claims on Room that nothing else starts a rest or a
// pause.

// These are the requests that the agent carries, or with none, those that are waiting.
spec fn Room.is_line_of(self, agent_id: Str?, ids: [Text]) -> Bool {
  @is_line_where(ticket => ticket.agent == agent_id, ids)
}

// These are just the wanted requests. Each is listed once, and in order.
spec fn Room.is_line_where(self, is_wanted: pure fn(Ticket) -> Bool, ids: [Text]) -> Bool {
  (every id in ids { @tickets.get(id) is some(ticket) and is_wanted(ticket) })
    and (every id, ticket in @tickets {
      if is_wanted(ticket) { ids.has(id) }
    })
    and every j in 0..ids.size {
      every i in 0..j {
        ids[i] != ids[j] and not is_ahead(@tickets[ids[j]], @tickets[ids[i]])
      }
    }
}

// The agent had the request, which is now back in its old place. That agent's retry wait counts
// from now, unless one that ends later is under way, and no other agent's has changed.
spec fn was_passed_on(before: Ticket, after: Ticket, agent_id: Str, now: Moment) -> Bool {
  before.agent == agent_id
    and identical(after, Ticket { ..before, agent: none, lapses_at: none, passes: after.passes })
    and after.passes.get(agent_id) == max(now, before.passes.get(agent_id) else now)
    and every other: Text {
      other == agent_id or after.passes.get(other) == before.passes.get(other)
    }
}

spec fn retry_time(ticket: Ticket, agent_id: Str) -> Moment? {
  if ticket.passes.get(agent_id) is some(passed_at) {
    passed_at + ticket.request.retry_after
  } else {
    none
  }
}

// The agent has missed this many offers. It's newly paused just if one reached its limit.
spec fn has_missed(before: Seat, after: Seat, count: Int) -> Bool {
  is_at_limit = before.agent.miss_limit is some(limit) and before.misses + count >= limit
  identical(after.agent, before.agent)
    and after.rests_until == before.rests_until
    and after.misses == before.misses + count
    and after.is_paused == (before.is_paused or (count > 0 and is_at_limit))
}

// How many of these offers the agent would miss if they were taken back.
spec fn Room.misses_among(self, offers: [Assignment], agent_id: Str) -> Int {
  offers.count(offer => offer.agent == agent_id and not @is_excused(offer.request, agent_id))
}

// The agent is carrying the request, and has accepted an offer or declined since it was given it.
spec fn Room.is_excused(self, request_id: Str, agent_id: Str) -> Bool {
  @tickets.get(request_id) is some(ticket)
    and ticket.agent == agent_id
    and @seats.get(agent_id) is some(seat)
    and seat.answered_event > ticket.given_event
}

spec fn Room.is_excused_from_all(self, agent_id: Str) -> Bool {
  every id, ticket in @tickets {
    if ticket.agent == agent_id { @is_excused(id, agent_id) }
  }
}

spec fn Room.has_just_answered(self, agent_id: Str) -> Bool {
  @seats.get(agent_id)?.misses == 0 and @is_excused_from_all(agent_id)
}

// When the agent's latest rest ends, once it has finished a request.
spec fn rest_after_finishing(seat: Seat, now: Moment) -> Moment? {
  end = now + seat.agent.rest
  if seat.agent.rest == 0s { seat.rests_until } else { max(end, seat.rests_until else end) }
}

// ---- Reasons (rule 11) ----
// The rule is is_explained_by for explain, and is_hindered_by for transfer.

spec fn Room.is_explained_by(self, ticket: Ticket, explanation: Explanation, now: Moment) -> Bool {
  match explanation {
    :ready => @can_serve(ticket, now)
    :nobody_qualifies(missing) => {
      (every _, seat in @seats { not has_required(seat.agent, ticket.request) })
        and missing.all_distinct(skill => skill)
        and (every skill in missing { ticket.request.required.has(skill) and @is_absent(skill) })
        and every skill in ticket.request.required {
          if @is_absent(skill) { missing.has(skill) }
        }
    }
    :no_agents => @seats.is_empty() and ticket.request.required.is_empty()
    :held_up(holdups) => {
      not @can_serve(ticket, now)
        and holdups.size > 0
        and (every holdup in holdups { @is_true_holdup(ticket, holdup, now) })
        and every id, seat in @seats {
          if has_required(seat.agent, ticket.request) {
            any holdup in holdups { holdup.agent == id }
          }
        }
    }
  }
}

spec fn Room.is_absent(self, skill: Skill) -> Bool {
  every _, seat in @seats { not seat.agent.skills.has(skill) }
}

// It's about a qualified agent, and gives all of that agent's obstacles once and nothing else.
spec fn Room.is_true_holdup(self, ticket: Ticket, holdup: Holdup, now: Moment) -> Bool {
  @seats.get(holdup.agent) is some(seat)
    and has_required(seat.agent, ticket.request)
    and holdup.obstacles.size > 0
    and holdup.obstacles.all_distinct(obstacle => obstacle)
    and (every obstacle in holdup.obstacles { @is_true_obstacle(ticket, seat, obstacle, now) })
    and @lists_every_obstacle(ticket, seat, holdup.obstacles, now)
}

// It's true, and gives each missing required skill once or, if there's none, each obstacle.
spec fn Room.is_hindered_by(
  self,
  colleague: Seat,
  carrier: Seat,
  ticket: Ticket,
  hindrance: Hindrance,
  now: Moment,
) -> Bool {
  is_oneself = colleague.agent.id == carrier.agent.id
  match hindrance {
    :same_agent => is_oneself
    :lacks_required(missing) => {
      not is_oneself
        and missing.size > 0
        and are_missing_from(colleague.agent.skills, ticket.request, missing)
    }
    :held_up(obstacles) => {
      not is_oneself
        and has_required(colleague.agent, ticket.request)
        and obstacles.size > 0
        and obstacles.all_distinct(obstacle => obstacle)
        and (every obstacle in obstacles { @is_true_obstacle(ticket, colleague, obstacle, now) })
        and lists_all_but_reserves(ticket, colleague, obstacles, now)
        and every reserve, _ in @reserves {
          obstacles.has(:reserved(reserve, overflow_time(ticket)))
            == @would_break(colleague, carrier, ticket, reserve, now)
        }
    }
  }
}

// These are just the required skills that aren't among those held, once each.
spec fn are_missing_from(held: Set<Skill>, request: Request, missing: [Skill]) -> Bool {
  missing.all_distinct(skill => skill)
    and (every skill in missing { request.required.has(skill) and not held.has(skill) })
    and every skill in request.required { held.has(skill) or missing.has(skill) }
}

spec fn Room.is_true_obstacle(
  self,
  ticket: Ticket,
  seat: Seat,
  obstacle: Obstacle,
  now: Moment,
) -> Bool {
  match obstacle {
    :paused => seat.is_paused
    :full => seat.load >= seat.agent.capacity
    :resting(end) => seat.rests_until == end and now < end
    :lacks_preferred(skill, end) => {
      not seat.agent.skills.has(skill) and is_preferred_until(ticket, skill, end, now)
    }
    :reserved(reserve, end) => {
      @is_held_by(seat, reserve, now)
        and is_ascending(reserve)
        and not is_entitled(ticket, reserve, now)
        and end == overflow_time(ticket)
    }
    :passed(end) =>
      is_in_retry_wait(ticket, seat.agent.id, now) and retry_time(ticket, seat.agent.id) == end
  }
}

// A reserve is only an obstacle for an agent who has a free place.
spec fn Room.lists_every_obstacle(
  self,
  ticket: Ticket,
  seat: Seat,
  obstacles: [Obstacle],
  now: Moment,
) -> Bool {
  lists_all_but_reserves(ticket, seat, obstacles, now) and every reserve, _ in @reserves {
    if @is_held_by(seat, reserve, now) and not is_entitled(ticket, reserve, now) {
      obstacles.has(:reserved(reserve, overflow_time(ticket)))
    }
  }
}

spec fn lists_all_but_reserves(
  ticket: Ticket,
  seat: Seat,
  obstacles: [Obstacle],
  now: Moment,
) -> Bool {
  (not seat.is_paused or obstacles.has(:paused))
    and (seat.load < seat.agent.capacity or obstacles.has(:full))
    and (if seat.rests_until is some(end) and now < end {
      obstacles.has(:resting(end))
    } else {
      true
    })
    and (every wish in ticket.request.preferred {
      if not seat.agent.skills.has(wish.skill) and now - ticket.since < wish.drop_after {
        any obstacle in obstacles {
          obstacle is :lacks_preferred(skill, _) and skill == wish.skill
        }
      }
    })
    and if is_in_retry_wait(ticket, seat.agent.id, now) {
      retry_time(ticket, seat.agent.id) is some(end) and obstacles.has(:passed(end))
    } else {
      true
    }
}

// The agent has a free place and all of the reserve's skills, and the reserve has no place to
// spare.
spec fn Room.is_held_by(self, seat: Seat, reserve: Reserve, now: Moment) -> Bool {
  is_free(seat, now)
    and has_all(seat.agent, reserve)
    and @reserves.get(reserve) is some(places)
    and supply(@seats, reserve, now) <= places
}

// The request still insists on the skill, and the last of its waits for it ends at this time.
spec fn is_preferred_until(ticket: Ticket, skill: Skill, end: Moment, now: Moment) -> Bool {
  (any wish in ticket.request.preferred {
    wish.skill == skill
      and now - ticket.since < wish.drop_after
      and end == ticket.since + wish.drop_after
  })
    and every wish in ticket.request.preferred {
      if wish.skill == skill { ticket.since + wish.drop_after <= end }
    }
}

spec fn overflow_time(ticket: Ticket) -> Moment? {
  if ticket.request.overflow_after is some(wait) { ticket.since + wait } else { none }
}

// ---- Deadlines (rule 12) ----
// The rule is claimed of next_deadline, for each time that is_before_deadline.

spec fn is_before_deadline(time: Moment, deadline: Moment?, now: Moment) -> Bool {
  now <= time and if deadline is some(wake) { time < wake } else { true }
}

spec fn Room.has_lapsed_offer(self, now: Moment) -> Bool {
  any _, ticket in @tickets { is_lapsed(ticket, now) }
}

// It's the first time after now at which a rest, an offer or a waiting request's wait ends, if
// there is one.
spec fn Room.is_next_expiry(self, time: Moment?, now: Moment) -> Bool {
  (if time is some(first) { first > now and @is_deadline(first) } else { true })
    and (every _, seat in @seats {
      if seat.rests_until is some(end) { wakes_in_time(end, time, now) }
    })
    and (every _, ticket in @tickets {
      if ticket.lapses_at is some(end) { wakes_in_time(end, time, now) }
    })
    and every _, ticket in @tickets {
      if ticket.agent is none { wakes_for_every_wait(ticket, time, now) }
    }
}

// A rest or an offer ends at this time, or one of a waiting request's waits does.
spec fn Room.is_deadline(self, time: Moment) -> Bool {
  (any _, seat in @seats { seat.rests_until == time })
    or (any _, ticket in @tickets { ticket.lapses_at == time })
    or any _, ticket in @tickets { ticket.agent is none and ends_a_wait(ticket, time) }
}

spec fn ends_a_wait(ticket: Ticket, time: Moment) -> Bool {
  overflow_time(ticket) == time
    or (any _, passed_at in ticket.passes { passed_at + ticket.request.retry_after == time })
    or any wish in ticket.request.preferred { ticket.since + wish.drop_after == time }
}

spec fn wakes_for_every_wait(ticket: Ticket, deadline: Moment?, now: Moment) -> Bool {
  (every wish in ticket.request.preferred {
    wakes_in_time(ticket.since + wish.drop_after, deadline, now)
  })
    and (every _, passed_at in ticket.passes {
      wakes_in_time(passed_at + ticket.request.retry_after, deadline, now)
    })
    and if ticket.request.overflow_after is some(wait) {
      wakes_in_time(ticket.since + wait, deadline, now)
    } else {
      true
    }
}

// A caller who sleeps until the deadline doesn't sleep past this time.
spec fn wakes_in_time(time: Moment, deadline: Moment?, now: Moment) -> Bool {
  time <= now or (deadline is some(wake) and wake <= time)
}

// ---- What a call leaves alone (rule 13) ----
// Most of this rule is in the claims on Room, which cover every method.

spec fn other_seats_unchanged(before: Room, after: Room, agent_id: Str) -> Bool {
  every other: Text {
    other == agent_id or identical(after.seats.get(other), before.seats.get(other))
  }
}

spec fn other_tickets_unchanged(before: Room, after: Room, request_id: Str) -> Bool {
  every other: Text {
    other == request_id or identical(after.tickets.get(other), before.tickets.get(other))
  }
}
