// Lets an agent answer an offer, and moves on when it doesn't take the request.

part of waitingroom

// Accepts an offer that hasn't lapsed. It's refused unless that agent is carrying the request.
// Accepting what's already accepted changes nothing.
pub fn Room.accept(edit self, request_id: Str, agent_id: Str, now: Moment) fails Refusal {
  ticket = @carried_ticket(request_id, agent_id)
  if ticket.has_lapsed(now) { fail Refusal.offer_lapsed(request_id) }
  if ticket.lapses_at is none { return }
  @tickets[request_id].lapses_at = none
  @seats[agent_id].misses = 0
}

// Puts a request back in its old place in line, and keeps it from that agent for its retry wait. An
// agent may decline an offer that hasn't lapsed, or a request that it has accepted.
pub fn Room.decline(edit self, request_id: Str, agent_id: Str, now: Moment) fails Refusal {
  ticket = @carried_ticket(request_id, agent_id)
  if ticket.has_lapsed(now) { fail Refusal.offer_lapsed(request_id) }
  @pass_on(request_id, agent_id, now)
  @seats[agent_id].misses = 0
}

// Takes back every offer that has lapsed, which is both a pass and a miss for its agent. Returns
// each request with that agent, in the order of the line. Call this before assigning, since a
// lapsed offer keeps its place until then.
pub fn Room.take_back(edit self, now: Moment) -> List<Assignment> {
  var taken_back = List<Assignment>()
  for id in @requests_where(ticket => ticket.has_lapsed(now)) {
    agent_id: Text = @tickets[id].agent else panic("an offer has an agent")
    @pass_on(id, agent_id, now)
    @seats[agent_id].count_miss()
    taken_back.push(Assignment { request: id, agent: agent_id })
  }

  taken_back
}

fn Room.pass_on(edit self, request_id: Str, agent_id: Str, now: Moment) {
  proved require @tickets.get(request_id)?.agent == agent_id

  edit ticket = @tickets[request_id]
  ticket.return_to_line()

  // A retry wait is never cut short, even if the clock has been set back.
  ticket.passes[agent_id] = max(now, ticket.passes.get(agent_id) else now)
  @seats[agent_id].load -= 1
}
