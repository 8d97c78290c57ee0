// Lets an agent answer an offer.

part of waitingroom

// Accepts an offer that hasn't lapsed. It's refused unless that agent is carrying the request.
// Accepting what's already accepted changes nothing.
pub fn Room.accept(edit self, request_id: Str, agent_id: Str, now: Moment) fails Refusal {
  ticket = @carried_ticket(request_id, agent_id)
  if ticket.has_lapsed(now) { fail Refusal.offer_lapsed(request_id) }
  @tickets[request_id].lapses_at = none
}
