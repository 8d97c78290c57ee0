// What an agent can do, and what it's doing.

part of waitingroom

pub type AnswerTime = Duration where it > 0s
pub type MissLimit = Int where it > 0

pub data Agent {
  id: Text,
  skills: Set<Skill>,
  capacity: Size = 1,  // How many requests it can carry at once.
  rest: Wait = 0s,     // How long it gets nothing new after it finishes a request.

  // How long it has to accept each request. Without this, it accepts each one at once.
  answer_within: AnswerTime? = none,
  miss_limit: MissLimit? = none,  // How many misses in a row pause it, if any do.
}

// An agent in a room.
pub type Seat {
  pub readonly agent: Agent,
  pub readonly load: Size = 0,  // How many requests it's carrying.
  pub readonly is_paused: Bool = false,
  pub readonly rests_until: Moment? = none,  // When its latest rest ends, which may be in the past.
  pub readonly misses: Size = 0,  // Offers missed since it last answered or was resumed.
  last_given_event: EventNumber,  // The last event that gave it a request, or else its joining.
  answered_event: EventNumber = 0,  // Its last accept of an offer or decline, or 0 for none.
}

fn Seat.is_resting(self, now: Moment) -> Bool { @rests_until is some(end) and now < end }

// How many more requests the agent could be given now. Its capacity may have been lowered below its
// load.
fn Seat.free_places(self, now: Moment) -> Size {
  if @is_paused or @is_resting(now) { 0 } else { max(@agent.capacity - @load, 0) }
}

// Starts carrying a request, which is an offer if the agent has an answer time.
fn Seat.take_on(edit self, edit ticket: Ticket, event: EventNumber, now: Moment) {
  @load += 1
  @last_given_event = event
  ticket.agent = @agent.id
  ticket.given_event = event
  ticket.lapses_at = @agent.answer_within.map(wait => now + wait)
}

// A rest that is under way is never cut short, even if the agent's rest period has been shortened.
fn Seat.start_rest(edit self, now: Moment) {
  if @agent.rest == 0s { return }
  end = now + @agent.rest
  if not @is_resting(end) { @rests_until = end }
}

// Accepting an offer or declining shows that the agent is there.
fn Seat.count_answer(edit self, event: EventNumber) {
  @misses = 0
  @answered_event = event
}

// If so, the agent was busy and not absent, and the offer's lapse is no miss.
fn Seat.has_answered_since(self, offer: Ticket) -> Bool { @answered_event > offer.given_event }

fn Seat.count_miss(edit self) {
  @misses += 1
  if @agent.miss_limit is some(limit) and @misses >= limit { @is_paused = true }
}
