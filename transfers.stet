// Lets an agent hand a request straight to a colleague.

part of waitingroom

// Moves a request that an agent has accepted to a colleague of its choice, and frees the agent's
// place with no rest. It's an offer if the colleague has an answer time. The colleague needs the
// skills that the request still insists on, and a free place.
pub fn Room.transfer(edit self, request_id: Str, agent_id: Str, colleague_id: Str, now: Moment)
    fails Refusal {
  ticket = @carried_ticket(request_id, agent_id)
  if ticket.lapses_at is not none { fail Refusal.not_accepted(request_id) }
  colleague = @seats.get(colleague_id) else fail Refusal.unknown_agent(colleague_id)
  if colleague_id == agent_id or not can_take_over(colleague, ticket, now) {
    fail Refusal.cannot_take(request_id, colleague_id)
  }

  turn = @take_turn()
  @seats[agent_id].load -= 1
  @seats[colleague_id].take_on(edit @tickets[request_id], turn, now)
}

fn can_take_over(colleague: Seat, ticket: Ticket, now: Moment) -> Bool {
  ticket.accepts(colleague.agent.skills, now) and colleague.free_places(now) > 0
}
