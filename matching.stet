// Decides which request goes to which agent.

part of waitingroom

// The ids of a request and of the agent that it was given to.
pub data Assignment { request: Text, agent: Text }

// Gives out every request that can be served, starting with the one that has waited longest, and
// returns the assignments in that order. A request that can't be served holds up nobody behind it.
pub fn Room.assign(edit self) -> List<Assignment> {
  line = @waiting()
  var assignments = List<Assignment>(), start = 0

  // An assignment only uses up places, so the requests that were passed over need no second look.
  while @next_match(line, start) is some((position, agent_id)) {
    @hand_over(line[position], agent_id)
    assignments.push(Assignment { request: line[position], agent: agent_id })
    start = position + 1
  }

  assignments
}

// Finds the first request from start on that can be served. Returns its position and its agent.
fn Room.next_match(self, line: [Text], start: Int) -> (Int, Text)? {
  free_seats = @free_seats()
  if free_seats.is_empty() { return none }
  for position in start..line.size {
    if best_seat(free_seats, @tickets[line[position]]) is some(seat) {
      return (position, seat.agent.id)
    }
  }

  none
}

fn Room.free_seats(self) -> List<read Seat> {
  var free_seats = List<read Seat>()
  for _, seat in @seats {
    if seat.free_places() > 0 { free_seats.push(seat) }
  }

  free_seats
}

fn best_seat(free_seats: [read Seat], ticket: Ticket) -> read Seat? {
  var best: read Seat? = none
  for seat in free_seats {
    if best is some(rival) and rank(rival) <= rank(seat) { continue }
    if ticket.request.required.all(skill => seat.agent.skills.has(skill)) { best = seat }
  }

  best
}

// Lower is better. The least versatile agent comes first, and the rest spreads the work evenly.
fn rank(seat: Seat) -> (Int, Int, Int) { (seat.agent.skills.size, seat.load, seat.last_turn) }

fn Room.hand_over(edit self, request_id: Str, agent_id: Str) {
  turn = @take_turn()
  edit seat = @seats[agent_id]
  seat.load += 1
  seat.last_turn = turn
  @tickets[request_id].agent = agent_id
}
