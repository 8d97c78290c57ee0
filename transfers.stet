// Lets an agent hand a request straight to a colleague.

part of waitingroom

// Moves a request that an agent has accepted to a colleague of its choice, and frees the agent's
// place with no rest. It's an offer if the colleague has an answer time. The colleague needs the
// skills that the request still insists on, and a free place. Reserves and retry waits hold too.
pub fn Room.transfer(edit self, request_id: Str, agent_id: Str, colleague_id: Str, now: Moment)
    fails Refusal {
  spec before = old self
  spec made = Assignment { request: request_id, agent: colleague_id }

  claim succeeds
    == (before.has_accepted(request_id, agent_id)
      and before.seats.get(colleague_id) is some(seat)
      and before.may_take_over(seat, before.seats[agent_id], before.tickets[request_id], now))

  claim if fails {
    fails refusal
      and before.is_reason_to_refuse(refusal, :transfer(colleague_id), request_id, agent_id, now)
      and identical(self, before)
  }

  claim if succeeds { @has_given(made, now) }

  // No other request changes, and no other agent. The Room's claims keep the rest of this request.
  claim other_tickets_unchanged(before, self, request_id)
  claim every other: Text {
    other == agent_id
      or other == colleague_id
      or identical(@seats.get(other), before.seats.get(other))
  }

  // The first agent gets its place back, and nothing else happens to it.
  claim if succeeds {
    before.seats.get(agent_id) is some(was)
      and identical(@seats[agent_id], Seat { ..was, load: was.load - 1 })
  }

  // These are deliberate second checks of may_take_over, as on assign.
  claim if succeeds { @is_harmless(made, now) }
  claim kept_reserves(before, [made], self, now)

  ticket = @carried_ticket(request_id, agent_id)
  if ticket.lapses_at is not none { fail Refusal.not_accepted(request_id) }
  colleague = @seats.get(colleague_id) else fail Refusal.unknown_agent(colleague_id)
  if @hindrance(colleague, @seats[agent_id], ticket, now) is some(hindrance) {
    fail Refusal.cannot_take(request_id, colleague_id, hindrance)
  }

  event = @next_event()
  @seats[agent_id].load -= 1
  @seats[colleague_id].take_on(edit @tickets[request_id], event, now)
}

// Why the colleague can't take the request from its carrier, if it can't.
fn Room.hindrance(self, colleague: Seat, carrier: Seat, ticket: Ticket, now: Moment) -> Hindrance? {
  proved require identical(@seats.get(colleague.agent.id), some(colleague)) and carrier.load > 0
  claim (result is none) == @may_take_over(colleague, carrier, ticket, now)
  claim if result is some(hindrance) { @is_hindered_by(colleague, carrier, ticket, hindrance, now) }

  if colleague.agent.id == carrier.agent.id { return :same_agent }
  missing = ticket.missing_skills(colleague.agent.skills)
  if not missing.is_empty() { return :lacks_required(missing) }

  // No reserve holds an agent who has no free place, so this saves looking over the others.
  holds = if colleague.free_places(now) > 0 { @holds(@free_seats(now), now) } else { Holds() }
  var obstacles = @obstacles_for(ticket, colleague, ticket.request.waits(), holds, now)

  // A reserve loses nothing if the carrier's freed place makes up for the colleague's.
  obstacles.retain(obstacle => {
    not (obstacle is :reserved(reserve, _) and carrier.frees_place_for(reserve, now))
  })

  if obstacles.is_empty() { none } else { :held_up(obstacles) }
}

// Whether a reserve would gain a free place if the agent carried one request fewer.
fn Seat.frees_place_for(self, reserve: Reserve, now: Moment) -> Bool {
  not @is_paused
    and not @is_resting(now)
    and @load <= @agent.capacity
    and reserve.all(skill => @agent.skills.has(skill))
}
