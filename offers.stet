// Lets an agent answer an offer, and moves on when it doesn't take the request.

part of waitingroom

// Accepts an offer that hasn't lapsed. It's refused unless that agent is carrying the request, and
// still has every skill that it requires. Accepting what's already accepted changes nothing.
pub fn Room.accept(edit self, request_id: Str, agent_id: Str, now: Moment) fails Refusal {
  claim succeeds == (old self).may_accept(request_id, agent_id, now)
  claim if fails {
    fails refusal
      and (old self).is_reason_to_refuse(refusal, :accept, request_id, agent_id, now)
      and identical(self, old self)
  }

  claim if succeeds {
    if (old self).has_accepted(request_id, agent_id) {
      identical(self, old self)
    } else {
      @tickets[request_id].lapses_at is none and @has_just_answered(agent_id)
    }
  }

  claim other_seats_unchanged(old self, self, agent_id)
  claim other_tickets_unchanged(old self, self, request_id)

  ticket = @carried_ticket(request_id, agent_id)
  if ticket.has_lapsed(now) { fail Refusal.offer_lapsed(request_id) }
  if ticket.lapses_at is none { return }
  missing = ticket.missing_skills(@seats[agent_id].agent.skills)
  if not missing.is_empty() {
    fail Refusal.cannot_take(request_id, agent_id, :lacks_required(missing))
  }

  event = @next_event()
  @tickets[request_id].lapses_at = none
  @seats[agent_id].count_answer(event)
}

// Puts a request back in its old place in line, and keeps it from that agent for its retry wait. An
// agent may decline an offer that hasn't lapsed, or a request that it has accepted.
pub fn Room.decline(edit self, request_id: Str, agent_id: Str, now: Moment) fails Refusal {
  claim succeeds == (old self).may_answer(request_id, agent_id, now)
  claim if fails {
    fails refusal
      and (old self).is_reason_to_refuse(refusal, :decline, request_id, agent_id, now)
      and identical(self, old self)
  }

  claim if succeeds {
    was_passed_on((old @tickets)[request_id], @tickets[request_id], agent_id, now)
      and @has_just_answered(agent_id)
  }

  claim other_seats_unchanged(old self, self, agent_id)
  claim other_tickets_unchanged(old self, self, request_id)

  ticket = @carried_ticket(request_id, agent_id)
  if ticket.has_lapsed(now) { fail Refusal.offer_lapsed(request_id) }
  event = @next_event()
  @pass_on(request_id, agent_id, now)
  @seats[agent_id].count_answer(event)
}

// Takes back every offer that has lapsed, which is a pass for its agent. It's also a miss, unless
// the agent has accepted an offer or declined since this one was made. Returns each request with
// that agent, in the order of the line. Call this before assigning, since a lapsed offer keeps its
// place until then.
pub fn Room.take_back(edit self, now: Moment) -> List<Assignment> {
  claim (old self).is_line_where(
    ticket => is_lapsed(ticket, now),
    result.map(offer => offer.request),
  )
  claim every offer in result {
    was_passed_on((old @tickets)[offer.request], @tickets[offer.request], offer.agent, now)
  }

  claim every id, seat in @seats {
    has_missed((old @seats)[id], seat, (old self).misses_among(result, id))
  }

  // A second check of that count: an agent who has answered since each of its offers was made is
  // never taken for absent.
  claim every id, seat in old @seats {
    if (old self).is_excused_from_all(id) {
      @seats[id].misses == seat.misses and @seats[id].is_paused == seat.is_paused
    }
  }

  // No agent loses work that it has accepted, or an offer that it still has time to answer.
  claim every id, ticket in old @tickets {
    is_lapsed(ticket, now) or identical(@tickets.get(id), some(ticket))
  }

  // No request is left with an agent who can no longer accept it.
  claim not @has_lapsed_offer(now)

  lapsed = @requests_where(ticket => ticket.has_lapsed(now))
  var taken_back = List<Assignment>()
  for at, id in lapsed {
    invariant taken_back.map(offer => offer.request) == lapsed[..at]
    invariant identical(@reserves, old @reserves)
    invariant every other: Text { @seats.has(other) == (old @seats).has(other) }
    invariant every other: Text {
      lapsed[..at].has(other) or identical(@tickets.get(other), (old @tickets).get(other))
    }

    invariant every offer in taken_back {
      (old @tickets).get(offer.request) is some(was)
        and @tickets.get(offer.request) is some(ticket)
        and was_passed_on(was, ticket, offer.agent, now)
    }

    // Left to find this, the prover needs its longer search.
    invariant every other, seat in @seats {
      (old @seats).get(other) is some(was)
        and seat.answered_event == was.answered_event
        and has_missed(was, seat, (old self).misses_among(taken_back, other))
    }

    agent_id: Text = @tickets[id].agent else panic("an offer has an agent")
    @pass_on(id, agent_id, now)
    edit seat = @seats[agent_id]
    if not seat.has_answered_since(@tickets[id]) { seat.count_miss() }
    taken_back.push(Assignment { request: id, agent: agent_id })
  }

  taken_back
}

fn Room.pass_on(edit self, request_id: Str, agent_id: Str, now: Moment) {
  proved require @tickets.get(request_id)?.agent == agent_id
  claim was_passed_on((old @tickets)[request_id], @tickets[request_id], agent_id, now)
  claim other_tickets_unchanged(old self, self, request_id)

  edit ticket = @tickets[request_id]
  ticket.return_to_line()

  // A retry wait is never cut short, even if the clock has been set back.
  ticket.passes[agent_id] = max(now, ticket.passes.get(agent_id) else now)
  @seats[agent_id].load -= 1
}
