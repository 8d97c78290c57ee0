// Matches waiting requests to free agents by skill, widening the eligible group over time while
// keeping reserves for scarce skills.
//
// A Room is a plain value. It reads no clock and runs nothing, so the caller passes in the time and
// acts on what comes back.

pub module

must only panic explicitly

part agents, bookkeeping, explaining, matching, offers, requests, reserves, rules, timing, transfers

pub type Skill = Text
pub type Wait = Duration where it >= 0s

// A room numbers its events from 1, to know their order without relying on the caller's clock. That
// order settles ties, in the line and between agents, and decides whether a lapsed offer is a miss.
type EventNumber = Int

pub type Room {
  seats: Map<Text, Seat>,
  tickets: Map<Text, Ticket>,
  reserves: Map<Reserve, Size>,
  last_event: EventNumber,
}
  claim every id, seat in @seats { seat.agent.id == id }
  claim every id, ticket in @tickets { ticket.request.id == id }

  // Each new event comes after all that are recorded.
  claim @last_event >= 0
  claim every _, ticket in @tickets {
    ticket.added_event <= @last_event and ticket.given_event <= @last_event
  }
  claim every _, seat in @seats { seat.answered_event <= @last_event }

  // No request is with an agent who has left, and each agent's load is what it really carries.
  claim every _, ticket in @tickets {
    if ticket.agent is some(id) { @seats.has(id) }
  }
  claim every id, seat in @seats { seat.load == @tickets.values().count(t => t.agent == id) }

  // An offer is always with an agent.
  claim every _, ticket in @tickets { ticket.lapses_at is none or ticket.agent is not none }

  // A reserve's skills are sorted and don't repeat, so no two reserves have the same set of them.
  claim every reserve, _ in @reserves { is_ascending(reserve) }

  // Only set_reserve changes a reserve.
  claim every method except [set_reserve] { identical(@reserves, old @reserves) }

  // Only set_agent adds an agent or changes what it can do, and only remove_agent takes one out.
  claim every method except [set_agent] {
    every id, seat in @seats {
      (old @seats).get(id) is some(was) and identical(seat.agent, was.agent)
    }
  }

  claim every method except [remove_agent] {
    every id, _ in old @seats { @seats.has(id) }
  }

  // Only finishing starts a rest, and only pause or a miss starts a pause. A new agent has neither.
  claim every method except [finish] {
    every id, seat in @seats { seat.rests_until == (old @seats).get(id)?.rests_until }
  }

  claim every method except [pause, take_back] {
    every id, seat in @seats {
      if seat.is_paused { (old @seats).get(id) is some(was) and was.is_paused }
    }
  }

  // Nothing cuts a rest short, and only resuming ends a pause, while the agent is in the room.
  claim every method {
    every id, seat in @seats {
      if (old @seats).get(id)?.rests_until is some(end) {
        seat.rests_until is some(new_end) and new_end >= end
      }
    }
  }

  claim every method except [resume] {
    every id, seat in @seats {
      if (old @seats).get(id) is some(was) and was.is_paused { seat.is_paused }
    }
  }

  // Nothing changes a request's skills, waits, starting time or place in line.
  claim every method {
    every id, ticket in @tickets {
      if (old @tickets).get(id) is some(was) {
        identical(ticket.request, was.request)
          and ticket.since == was.since
          and ticket.added_event == was.added_event
      }
    }
  }

  // Only add_request puts a request in the room, and only finishing or canceling takes one out.
  claim every method except [add_request] {
    every id, _ in @tickets { (old @tickets).has(id) }
  }

  claim every method except [finish, cancel] {
    every id, _ in old @tickets { @tickets.has(id) }
  }

  // Only assigning or a transfer gives a request to an agent, and only a transfer, a pass or
  // removing the agent takes it away.
  claim every method except [assign, make_assignment, transfer] {
    every id, ticket in @tickets {
      ticket.agent is none or (old @tickets).get(id)?.agent == ticket.agent
    }
  }

  claim every method except [remove_agent, decline, take_back, pass_on, transfer] {
    every id, ticket in @tickets {
      if (old @tickets).get(id)?.agent is some(agent_id) { ticket.agent == agent_id }
    }
  }

  // Only assigning or a transfer makes an offer, and nothing moves its lapse.
  claim every method except [assign, make_assignment, transfer] {
    every id, ticket in @tickets {
      ticket.lapses_at is none or (old @tickets).get(id)?.lapses_at == ticket.lapses_at
    }
  }

  // An offer that stays with its agent only stops being one when it's accepted. A transfer's own
  // claims say that it touches no offer.
  claim every method except [accept, transfer] {
    every id, ticket in @tickets {
      if (old @tickets).get(id) is some(was)
          and was.agent is not none
          and ticket.agent is not none {
        ticket.agent == was.agent and ticket.lapses_at == was.lapses_at
      }
    }
  }

  // No agent takes up a request while it lacks a required skill, whether by accepting an offer or
  // by being given one that needs no answer.
  claim every method {
    every id, ticket in @tickets {
      if ticket.agent is some(agent_id) and ticket.lapses_at is none {
        (old self).has_accepted(id, agent_id)
          or (@seats.get(agent_id) is some(seat) and has_required(seat.agent, ticket.request))
      }
    }
  }

  // Only declining or taking back is a pass. A new request has none.
  claim every method except [decline, take_back, pass_on] {
    every id, ticket in @tickets {
      if (old @tickets).get(id) is some(was) {
        identical(ticket.passes, was.passes)
      } else {
        ticket.passes.is_empty()
      }
    }
  }

  // Nothing cuts a retry wait short while the request is in the room, not even removing the agent.
  claim every method {
    every id, ticket in @tickets {
      if (old @tickets).get(id) is some(was) {
        every agent_id, passed_at in was.passes {
          ticket.passes.get(agent_id) is some(latest) and latest >= passed_at
        }
      }
    }
  }

  // Only taking back counts a miss, and only answering or resuming clears them. A new agent has
  // none.
  claim every method except [take_back, accept, decline, resume] {
    every id, seat in @seats { seat.misses == ((old @seats).get(id)?.misses else 0) }
  }

  // Only answering excuses an agent from missing an offer, and only one that was already made. The
  // excuse lasts for as long as the agent has the offer.
  claim every method except [accept, decline] {
    every id, ticket in @tickets {
      if ticket.agent is some(agent_id) {
        @is_excused(id, agent_id) == (old self).is_excused(id, agent_id)
      }
    }
  }

// A call that fails with one of these has changed nothing. Each holds ids that the call was given.
pub type Refusal =
  | duplicate_request(Text)
  | unknown_request(Text)
  | still_waiting(Text)
  | not_with_agent(Text, Text)  // The request is with another agent. The request's id comes first.
  | unknown_agent(Text)
  | offer_lapsed(Text)
  | not_accepted(Text)
  // A transfer's colleague can't take it, or an agent can't accept its offer. The request's id
  // comes first.
  | cannot_take(Text, Text, Hindrance)

// Why an agent can't take a request.
pub type Hindrance =
  | lacks_required(List<Skill>)  // With those skills, once each and in the request's order.
  // A transfer's colleague has the required skills, and these are all its obstacles, as an
  // explanation lists them. The only reserves among them are those that the transfer would break.
  | held_up(List<Obstacle>)
  | same_agent  // The transfer is to oneself.

Refusal is Shown {
  fn text(self) -> Text {
    match self {
      :duplicate_request(id) => "request {id} is already in the room"
      :unknown_request(id) => "there is no request {id}"
      :still_waiting(id) => "request {id} hasn't been given to an agent"
      :not_with_agent(request_id, agent_id) => "request {request_id} isn't with agent {agent_id}"
      :unknown_agent(id) => "there is no agent {id}"
      :offer_lapsed(id) => "the offer of request {id} has lapsed"
      :not_accepted(id) => "request {id} hasn't been accepted"
      :cannot_take(request_id, agent_id, hindrance) => {
        refusal = "agent {agent_id} can't take request {request_id}"
        match hindrance {
          :lacks_required(skills) => "{refusal}: {agent_id} lacks {skills.join(" and ")}"
          :held_up(obstacles) => "{refusal}: {Holdup { agent: agent_id, obstacles }}"
          :same_agent => refusal
        }
      }
    }
  }
}

pub fn Room.new() -> Room {
  claim result.seats.is_empty() and result.tickets.is_empty() and result.reserves.is_empty()

  Room { seats: Map(), tickets: Map(), reserves: Map(), last_event: 0 }
}

// Adds an agent, or updates the one that has this id. An agent that is updated keeps the requests
// that it's carrying, even if it would no longer be given them.
pub fn Room.set_agent(edit self, take agent: Agent) {
  spec agent_id = (old agent).id

  claim @seats.get(agent_id) is some(seat) and identical(seat.agent, old agent)
  claim other_seats_unchanged(old self, self, agent_id)

  id = agent.id
  if edit @seats.get(id) is some(seat) {
    seat.agent = agent
  } else {
    @seats[id] = Seat { agent, last_given_event: @next_event() }
  }
}

// Removes an agent at once. The requests that it was carrying go back to their old places in line,
// and their ids are returned. To let an agent finish its work first, pause it.
pub fn Room.remove_agent(edit self, agent_id: Str) -> List<Text> fails Refusal {
  claim fails == not (old @seats).has(agent_id)
  claim if fails {
    fails :unknown_agent(id) and id == agent_id and identical(self, old self)
  }

  claim if succeeds {
    not @seats.has(agent_id) and (old self).is_line_of(agent_id, result)
  }

  claim other_seats_unchanged(old self, self, agent_id)
  claim every id, before in old @tickets {
    @tickets.get(id)?.agent == if before.agent == agent_id { none } else { before.agent }
  }

  if not @seats.has(agent_id) { fail Refusal.unknown_agent(agent_id) }
  carried = @carried_by(agent_id)
  for _, edit ticket in @tickets {
    if ticket.agent == agent_id { ticket.return_to_line() }
  }

  @seats.swap_remove(agent_id)
  carried
}

// Gives an agent nothing new until it's resumed. It keeps the requests that it's carrying.
pub fn Room.pause(edit self, agent_id: Str) fails Refusal {
  claim if (old @seats).has(agent_id) {
    succeeds and @seats[agent_id].is_paused
  } else {
    fails :unknown_agent(id) and id == agent_id and identical(self, old self)
  }

  claim other_seats_unchanged(old self, self, agent_id)

  edit seat = @seats.get(agent_id) else fail Refusal.unknown_agent(agent_id)
  seat.is_paused = true
}

// Ends a pause, but not a rest, and sets the agent's count of misses to zero.
pub fn Room.resume(edit self, agent_id: Str) fails Refusal {
  claim if (old @seats).has(agent_id) {
    succeeds and not @seats[agent_id].is_paused and @seats[agent_id].misses == 0
  } else {
    fails :unknown_agent(id) and id == agent_id and identical(self, old self)
  }

  claim other_seats_unchanged(old self, self, agent_id)

  edit seat = @seats.get(agent_id) else fail Refusal.unknown_agent(agent_id)
  seat.is_paused = false
  seat.misses = 0
}

// Adds a request that began to wait at the given time. That's usually now, but a request that was
// moved from another queue can keep its earlier time, and with it its place in line.
pub fn Room.add_request(edit self, take request: Request, since: Moment) fails Refusal {
  spec new_id = (old request).id

  claim fails == (old @tickets).has(new_id)
  claim if fails {
    fails :duplicate_request(id) and id == new_id and identical(self, old self)
  }

  claim if succeeds {
    @tickets.get(new_id) is some(ticket)
      and ticket.request == old request
      and ticket.since == since
      and ticket.agent is none
  }

  // It goes behind every request that has waited at least as long.
  claim if succeeds {
    every _, other in old @tickets {
      if other.since <= since { is_ahead(other, @tickets[new_id]) }
    }
  }

  claim other_tickets_unchanged(old self, self, new_id)

  id = request.id
  if @tickets.has(id) { fail Refusal.duplicate_request(id) }
  @tickets[id] = Ticket { request, since, added_event: @next_event() }
}

// Removes a request that an agent has finished, starts that agent's rest, and returns the ticket.
// It's refused unless that agent is carrying the request, and has accepted it.
pub fn Room.finish(edit self, request_id: Str, agent_id: Str, now: Moment) -> Ticket fails Refusal {
  claim succeeds == (old self).has_accepted(request_id, agent_id)
  claim if fails {
    fails refusal
      and (old self).is_reason_to_refuse(refusal, :finish, request_id, agent_id, now)
      and identical(self, old self)
  }

  claim if succeeds {
    identical((old @tickets).get(request_id), some(result))
      and not @tickets.has(request_id)
      and @seats[agent_id].rests_until == rest_after_finishing((old @seats)[agent_id], now)
  }

  claim other_seats_unchanged(old self, self, agent_id)
  claim other_tickets_unchanged(old self, self, request_id)

  ticket = @carried_ticket(request_id, agent_id)
  if ticket.lapses_at is not none { fail Refusal.not_accepted(request_id) }
  @seats[agent_id].start_rest(now)
  @cancel(request_id)
}

// The ticket that an agent's report is about. This fails unless the agent is carrying it.
fn Room.carried_ticket(self, request_id: Str, agent_id: Str) -> read Ticket fails Refusal {
  ticket = @tickets.get(request_id) else fail Refusal.unknown_request(request_id)
  carrier = ticket.agent else fail Refusal.still_waiting(request_id)
  if carrier != agent_id { fail Refusal.not_with_agent(request_id, agent_id) }
  ticket
}

// Removes a request, whether it's waiting or with an agent, and returns its ticket. It starts no
// rest.
pub fn Room.cancel(edit self, request_id: Str) -> Ticket fails Refusal {
  claim succeeds == (old @tickets).has(request_id)
  claim if fails { fails :unknown_request(id) and id == request_id }
  claim if succeeds { identical((old @tickets).get(request_id), some(result)) }
  claim if fails { identical(self, old self) } else { not @tickets.has(request_id) }
  claim other_tickets_unchanged(old self, self, request_id)

  ticket = @tickets.swap_remove(request_id) else fail Refusal.unknown_request(request_id)
  if ticket.agent is some(agent_id) { @seats[agent_id].load -= 1 }
  ticket
}

// Returns the state of an agent that is in the room.
pub fn Room.seat(self, agent_id: Str) -> read Seat? {
  claim identical(result, @seats.get(agent_id))

  @seats.get(agent_id)
}

// Returns the ticket of a request that is in the room.
pub fn Room.ticket(self, request_id: Str) -> read Ticket? {
  claim identical(result, @tickets.get(request_id))

  @tickets.get(request_id)
}

// Returns the ids of the requests that are waiting, starting with the one that has waited longest.
pub fn Room.waiting(self) -> List<Text> {
  claim @is_line_of(none, result)

  @requests_where(ticket => ticket.agent is none)
}

// Returns the ids of the requests that an agent is carrying, in the order that they began to wait.
pub fn Room.carried_by(self, agent_id: Str) -> List<Text> {
  claim @is_line_of(agent_id, result)

  @requests_where(ticket => ticket.agent == agent_id)
}

fn Room.requests_where(self, is_wanted: pure fn(Ticket) -> Bool) -> List<Text> {
  claim @is_line_where(is_wanted, result)

  var line = List<((Moment, EventNumber), Text)>()
  for id, ticket in @tickets {
    invariant every entry in line { not _rest.has(entry.1) }

    // Left to find that each entry is wanted, the prover sometimes reaches its limit.
    invariant every entry in line {
      @tickets.get(entry.1) is some(t) and is_wanted(t) and (t.since, t.added_event) == entry.0
    }

    invariant every other, t in @tickets {
      _rest.has(other) or not is_wanted(t) or line.any(entry => entry.1 == other)
    }

    invariant every j in 0..line.size {
      every i in 0..j { line[i].1 != line[j].1 }
    }

    if is_wanted(ticket) { line.push((ticket.place_in_line(), id)) }
  }

  line.sort_by(((place, _)) => place)
  line.map(((_, id)) => id)
}

fn Room.next_event(edit self) -> EventNumber {
  @last_event += 1
  @last_event
}
