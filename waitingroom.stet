// Matches waiting requests to free agents by skill.
//
// A Room is a plain value. It reads no clock and runs nothing, so the caller passes in the time and
// acts on what comes back.

pub module

part requests

pub type Skill = Text

pub type Room { tickets: Map<Text, Ticket>, next_turn: Int }

// A call that fails with one of these has changed nothing. Each holds the id that it was given.
pub type Refusal = duplicate_request(Text) | unknown_request(Text)

Refusal is Shown {
  fn text(self) -> Text {
    match self {
      :duplicate_request(id) => "request {id} is already in the room"
      :unknown_request(id) => "there is no request {id}"
    }
  }
}

pub fn Room.new() -> Room { Room { tickets: Map(), next_turn: 0 } }

// Adds a request that began to wait at the given time. That's usually now, but a request that was
// transferred from another queue can keep its earlier time, and with it its place in line.
pub fn Room.add_request(edit self, take request: Request, since: Moment) fails Refusal {
  id = request.id
  if @tickets.has(id) { fail Refusal.duplicate_request(id) }
  @tickets[id] = Ticket { request, since, turn: @take_turn() }
}

// Removes a request, and returns its ticket.
pub fn Room.cancel(edit self, request_id: Str) -> Ticket fails Refusal {
  @tickets.swap_remove(request_id) else fail Refusal.unknown_request(request_id)
}

// Returns the ticket of a request that is in the room.
pub fn Room.ticket(self, request_id: Str) -> read Ticket? { @tickets.get(request_id) }

// Returns the ids of the requests that are waiting, starting with the one that has waited longest.
pub fn Room.waiting(self) -> List<Text> {
  var line = @tickets.map((id, ticket) => (ticket.place_in_line(), id))
  line.sort_by(((place, _)) => place)
  line.map(((_, id)) => id)
}

// Numbers events in the order that they happened, which settles ties without relying on the clock.
fn Room.take_turn(edit self) -> Int {
  @next_turn += 1
  @next_turn
}
