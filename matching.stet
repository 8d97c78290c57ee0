// Decides which request goes to which agent.

part of waitingroom

// The ids of a request and of the agent that it was given to.
pub data Assignment { request: Text, agent: Text }

// Gives out every request that can be served, starting with the one that has waited longest, and
// returns the assignments in that order. A request that can't be served holds up nobody behind it.
pub fn Room.assign(edit self, now: Moment) -> List<Assignment> {
  line = @waiting()
  var assignments = List<Assignment>(), start = 0

  // An assignment only uses up places, so the requests that were passed over need no second look.
  while @next_match(line, start, now) is some((position, agent_id)) {
    @hand_over(line[position], agent_id)
    assignments.push(Assignment { request: line[position], agent: agent_id })
    start = position + 1
  }

  assignments
}

// Finds the first request from start on that can be served. Returns its position and its agent.
fn Room.next_match(self, line: [Text], start: Int, now: Moment) -> (Int, Text)? {
  free_seats = @free_seats(now)
  if free_seats.is_empty() { return none }
  held = @held_skills(now)
  offered = all_skills(free_seats)
  for position in start..line.size {
    ticket = @tickets[line[position]]

    // A backlog is usually for a skill that no free agent has, so this saves trying each of them.
    if not ticket.accepts(offered, now) { continue }
    if best_seat(free_seats, held, ticket, now) is some(seat) { return (position, seat.agent.id) }
  }

  none
}

fn Room.free_seats(self, now: Moment) -> List<read Seat> {
  var free_seats = List<read Seat>()
  for _, seat in @seats {
    if seat.free_places(now) > 0 { free_seats.push(seat) }
  }

  free_seats
}

fn all_skills(seats: [read Seat]) -> Set<Skill> {
  var skills = Set<Skill>()
  for seat in seats { skills.add_all(seat.agent.skills) }
  skills
}

fn best_seat(free_seats: [read Seat], held: [Skill], ticket: Ticket, now: Moment) -> read Seat? {
  var best: read Seat? = none
  for seat in free_seats {
    skills = seat.agent.skills
    if best is some(rival) and rival.agent.skills.size < skills.size { continue }
    if not ticket.accepts(skills, now) { continue }
    if held.any(skill => skills.has(skill) and not ticket.may_take_reserved(skill, now)) {
      continue
    }

    if best is some(rival) and rank(rival, ticket) <= rank(seat, ticket) { continue }
    best = seat
  }

  best
}

// Lower is better. The least versatile agent comes first. A preference that has been dropped still
// settles a tie, and the last two parts spread the work evenly.
fn rank(seat: Seat, ticket: Ticket) -> (Int, Int, Int, Int) {
  unmet = ticket.request.preferred.count(wish => not seat.agent.skills.has(wish.skill))
  (seat.agent.skills.size, unmet, seat.load, seat.last_turn)
}

fn Room.hand_over(edit self, request_id: Str, agent_id: Str) {
  require @tickets.get(request_id) is some(ticket) and ticket.agent is none

  turn = @take_turn()
  edit seat = @seats[agent_id]
  seat.load += 1
  seat.last_turn = turn
  @tickets[request_id].agent = agent_id
}
