// Matches waiting requests to free agents by skill.
//
// A Room is a plain value. It reads no clock and runs nothing, so the caller passes in the time and
// acts on what comes back.

pub module

part agents, explaining, matching, requests, reserves, timing

pub type Skill = Text
pub type Wait = Duration where it >= 0s

pub type Room {
  seats: Map<Text, Seat>,
  tickets: Map<Text, Ticket>,
  reserves: Map<Skill, Size>,
  next_turn: Int,
}

// A call that fails with one of these has changed nothing. Each holds the id that it was given.
pub type Refusal =
  | duplicate_request(Text)
  | unknown_request(Text)
  | still_waiting(Text)
  | unknown_agent(Text)

Refusal is Shown {
  fn text(self) -> Text {
    match self {
      :duplicate_request(id) => "request {id} is already in the room"
      :unknown_request(id) => "there is no request {id}"
      :still_waiting(id) => "request {id} hasn't been given to an agent"
      :unknown_agent(id) => "there is no agent {id}"
    }
  }
}

pub fn Room.new() -> Room {
  Room { seats: Map(), tickets: Map(), reserves: Map(), next_turn: 0 }
}

// Adds an agent, or updates the one that has this id. An agent that is updated keeps the requests
// that it's carrying, even if it would no longer be given them.
pub fn Room.set_agent(edit self, take agent: Agent) {
  id = agent.id
  if edit @seats.get(id) is some(seat) {
    seat.agent = agent
  } else {
    @seats[id] = Seat { agent, last_turn: @take_turn() }
  }
}

// Removes an agent at once. The requests that it was carrying go back to their old places in line,
// and their ids are returned. To let an agent finish its work first, pause it.
pub fn Room.remove_agent(edit self, agent_id: Str) -> List<Text> fails Refusal {
  if @seats.swap_remove(agent_id) is none { fail Refusal.unknown_agent(agent_id) }
  carried = @carried_by(agent_id)
  for id in carried { @tickets[id].agent = none }
  carried
}

// Gives an agent nothing new until it's resumed. It keeps the requests that it's carrying.
pub fn Room.pause(edit self, agent_id: Str) fails Refusal {
  edit seat = @seats.get(agent_id) else fail Refusal.unknown_agent(agent_id)
  seat.is_paused = true
}

// Ends a pause, but not a rest.
pub fn Room.resume(edit self, agent_id: Str) fails Refusal {
  edit seat = @seats.get(agent_id) else fail Refusal.unknown_agent(agent_id)
  seat.is_paused = false
}

// Adds a request that began to wait at the given time. That's usually now, but a request that was
// transferred from another queue can keep its earlier time, and with it its place in line.
pub fn Room.add_request(edit self, take request: Request, since: Moment) fails Refusal {
  id = request.id
  if @tickets.has(id) { fail Refusal.duplicate_request(id) }
  @tickets[id] = Ticket { request, since, turn: @take_turn() }
}

// Removes a request that its agent has finished, starts that agent's rest, and returns the ticket.
pub fn Room.finish(edit self, request_id: Str, now: Moment) -> Ticket fails Refusal {
  ticket = @tickets.get(request_id) else fail Refusal.unknown_request(request_id)
  agent_id = ticket.agent else fail Refusal.still_waiting(request_id)
  @seats[agent_id].start_rest(now)
  @cancel(request_id)
}

// Removes a request, whether it's waiting or with an agent, and returns its ticket. It starts no
// rest.
pub fn Room.cancel(edit self, request_id: Str) -> Ticket fails Refusal {
  ticket = @tickets.swap_remove(request_id) else fail Refusal.unknown_request(request_id)
  if ticket.agent is some(agent_id) { @seats[agent_id].load -= 1 }
  ticket
}

// Returns the state of an agent that is in the room.
pub fn Room.seat(self, agent_id: Str) -> read Seat? { @seats.get(agent_id) }

// Returns the ticket of a request that is in the room.
pub fn Room.ticket(self, request_id: Str) -> read Ticket? { @tickets.get(request_id) }

// Returns the ids of the requests that are waiting, starting with the one that has waited longest.
pub fn Room.waiting(self) -> List<Text> { @requests_with(none) }

// Returns the ids of the requests that an agent is carrying, in the order that they began to wait.
pub fn Room.carried_by(self, agent_id: Str) -> List<Text> { @requests_with(agent_id) }

fn Room.requests_with(self, agent_id: Str?) -> List<Text> {
  var line = @tickets.filter_map((id, ticket) => {
    if ticket.agent == agent_id { (ticket.place_in_line(), id) } else { none }
  })

  line.sort_by(((place, _)) => place)
  line.map(((_, id)) => id)
}

// Numbers events in the order that they happened, which settles ties without relying on the clock.
fn Room.take_turn(edit self) -> Int {
  @next_turn += 1
  @next_turn
}
