// What a request asks for.

part of waitingroom

pub data Request { id: Text, required: List<Skill> = [] }

// A request in a room.
pub type Ticket {
  pub readonly request: Request,
  pub readonly since: Moment,        // When it began to wait.
  pub readonly agent: Text? = none,  // Who is carrying it. This is none while it waits.
  turn: Int,
}

// Lower goes first. Requests that began to wait together keep the order in which they were added.
fn Ticket.place_in_line(self) -> (Moment, Int) { (@since, @turn) }
