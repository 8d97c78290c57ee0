// Decides which request goes to which agent.

part of waitingroom

// The ids of a request and of the agent that it was given to.
pub data Assignment { request: Text, agent: Text }

// Gives out every request that can be served, starting with the one that has waited longest, and
// returns the assignments in that order. A request that can't be served holds up nobody behind it.
// An assignment to an agent who has an answer time is an offer.
pub fn Room.assign(edit self, now: Moment) -> List<Assignment> {
  // Each assignment follows the rules, in the room as the ones before it have left it.
  claim every at, made in result { (old self).may_follow(result[..at], made, now) }
  claim used_places(old self, result, self, now)

  // Nothing else happens, and no request is left waiting while an agent suits it.
  claim made_just(old self, result, self, now)
  claim not @can_serve_any(now)
  claim terminates

  // These are deliberate second checks. The first claim implies them, but they look at the room
  // that's left and not at the rules, so a slip in may_follow can't hide the harm.
  claim every made in result {
    @is_harmless(made, now) and not @overlooks_untried_agent(made, now)
  }

  claim kept_reserves(old self, result, self, now)

  line = @waiting()
  var assignments = List<Assignment>(), start = 0

  // An assignment only uses up places, so the requests that were passed over need no second look.
  while @next_match(line, start, now) is some((position, agent_id)) {
    invariant 0 <= start <= line.size
    invariant every i in start..line.size {
      @tickets.get(line[i]) is some(ticket) and ticket.agent is none
    }

    invariant every i in 0..start {
      @tickets.get(line[i]) is some(ticket)
        and (ticket.agent is not none or not @can_serve(ticket, now))
    }

    invariant every at, made in assignments { (old self).may_follow(assignments[..at], made, now) }
    invariant used_places(old self, assignments, self, now)
    invariant made_just(old self, assignments, self, now)
    invariant every made in assignments {
      @is_harmless(made, now) and not @overlooks_untried_agent(made, now)
    }

    invariant kept_reserves(old self, assignments, self, now)
    decreases line.size - start

    next = Assignment { request: line[position], agent: agent_id }
    proof same_suitability(old self, assignments, self, now)
    prove (old self).may_follow(assignments, next, now)
    @make_assignment(next.request, next.agent, now)
    assignments.push(next)
    start = position + 1
  }

  assignments
}

// Finds the first request from start on that can be served. Returns its position and its agent.
fn Room.next_match(self, line: [Text], start: Int, now: Moment) -> (Int, Text)? {
  proved require 0 <= start <= line.size and every id in line { @tickets.has(id) }
  claim if result is some((position, agent_id)) {
    start <= position < line.size
      and @seats.get(agent_id) is some(seat)
      and @is_best_for(seat, @tickets[line[position]], now)
  }

  claim every i in start..(if result is some((position, _)) { position } else { line.size }) {
    not @can_serve(@tickets[line[i]], now)
  }

  openings = try @openings(now)
  for position in start..line.size {
    ticket = @tickets[line[position]]
    if @seat_for(ticket, openings, now) is some(seat) { return (position, seat.agent.id) }
  }

  none
}

// Whether any waiting request can be served. This needs no order, so it doesn't sort the line.
fn Room.has_match(self, now: Moment) -> Bool {
  claim result == @can_serve_any(now)

  openings = @openings(now) else return false
  for _, ticket in @tickets {
    if ticket.agent is none and @seat_for(ticket, openings, now) is not none { return true }
  }

  false
}

// What a search needs to know about the free agents, worked out once for all the requests it tries.
type Openings { seats: List<read Seat>, holds: Holds, free_skills: Set<Skill> }

// Returns none if no agent is free.
fn Room.openings(self, now: Moment) -> Openings? {
  claim if result is some(openings) {
    @are_openings(openings, now)
  } else {
    every _, seat in @seats { not is_free(seat, now) }
  }

  seats = @free_seats(now)
  if seats.is_empty() { return none }
  holds = @holds(seats, now)
  free_skills = all_skills(seats)
  Openings { seats, holds, free_skills }
}

// The agent who should get the request, if any suits it.
inline fn Room.seat_for(self, ticket: Ticket, openings: Openings, now: Moment) -> read Seat? {
  proved require @are_openings(openings, now)
  claim if result is some(seat) {
    identical(@seats.get(seat.agent.id), some(seat)) and @is_best_for(seat, ticket, now)
  } else {
    not @can_serve(ticket, now)
  }

  proof holds_decide(self, openings.holds, ticket, now)

  // A backlog is usually for a skill that no free agent has, so this saves trying each of them.
  if not ticket.is_satisfied_by(openings.free_skills, now) { return none }
  best_seat(openings.seats, openings.holds, ticket, now)
}

fn Room.free_seats(self, now: Moment) -> List<read Seat> {
  claim every seat in result {
    is_free(seat, now) and identical(@seats.get(seat.agent.id), some(seat))
  }

  claim every _, seat in @seats {
    if is_free(seat, now) {
      any found in result { identical(found, seat) }
    }
  }

  claim every reserve: Reserve { @are_candidates(result, reserve, now) }

  var free_seats = List<read Seat>()
  for _, seat in @seats {
    invariant every found in free_seats { not _rest.has(found.agent.id) }
    invariant free_seats.all_distinct(found => found.agent.id)
    invariant every reserve: Reserve {
      free_seats.sum(found => supply_of(found, reserve, now))
        == supply(@seats, reserve, now)
          - _rest.entry_list().sum(entry => supply_of(entry.value, reserve, now))
    }

    if seat.free_places(now) > 0 { free_seats.push(seat) }
  }

  free_seats
}

fn all_skills(seats: [read Seat]) -> Set<Skill> {
  claim every seat in seats {
    every skill in seat.agent.skills { result.has(skill) }
  }

  var skills = Set<Skill>()
  for seat in seats { skills.add_all(seat.agent.skills) }
  skills
}

fn best_seat(free_seats: [read Seat], holds: Holds, ticket: Ticket, now: Moment) -> read Seat? {
  claim if result is some(chosen) {
    may_go_to(ticket, chosen, holds, now) and any seat in free_seats { identical(seat, chosen) }
  }

  claim every seat in free_seats {
    if may_go_to(ticket, seat, holds, now) {
      result is some(chosen) and not comes_before(seat.agent, chosen.agent, ticket)
    }
  }

  waits = ticket.request.waits()
  var best: (read Seat, Rank)? = none
  for at, seat in free_seats {
    invariant if best is some((chosen, rank)) {
      may_go_to(ticket, chosen, holds, now) and is_rank_of(rank, chosen.agent, ticket)
    }

    invariant every done in free_seats[..at] {
      if may_go_to(ticket, done, holds, now) {
        best is some((chosen, _)) and not comes_before(done.agent, chosen.agent, ticket)
      }
    }

    // Testing and ranking an agent cost far more than this, which rules out most of them.
    skills = seat.agent.skills
    if best is some((_, best_rank)) and best_rank.beats_everyone_with(skills.size) { continue }

    if not ticket.is_satisfied_by(skills, now) { continue }
    if ticket.is_kept_from(seat.agent, holds, now) { continue }
    if ticket.passed_until(seat.agent.id, now) is not none { continue }
    rank = ticket.rank(seat, waits)
    if best is some((_, best_rank)) and best_rank <= rank { continue }
    best = (seat, rank)
  }

  best?.0
}

// How well an agent fits a request that it suits. Lower is better, and the first field that differs
// decides.
type Rank {
  // Passes come first, so that absent agents can't keep a request among themselves. Agents who
  // haven't passed all have the same last_pass, so that it settles nothing between them.
  has_passed: Bool,
  last_pass: Moment,

  versatility: Size,
  unmet_preferences: Int,  // Even one that has been dropped settles a tie.

  // These spread the work.
  load: Size,
  last_given_event: EventNumber,
}

Rank is Ordered

fn Ticket.rank(self, seat: Seat, preferred: Map<Skill, Wait>) -> Rank {
  last_pass = @last_pass(seat.agent.id)
  Rank {
    has_passed: last_pass is not none,
    last_pass: last_pass else Moment.epoch(),
    versatility: seat.agent.skills.size,
    unmet_preferences: preferred.count((skill, _) => not seat.agent.skills.has(skill)),
    load: seat.load,
    last_given_event: seat.last_given_event,
  }
}

// Only a pass could put an agent behind one who has more skills.
fn Rank.beats_everyone_with(self, skill_count: Size) -> Bool {
  not @has_passed and @versatility < skill_count
}

// This is the only place where a request leaves the line for an agent, so its conditions are the
// rules for each assignment, in the room as it is at that moment.
fn Room.make_assignment(edit self, request_id: Str, agent_id: Str, now: Moment) {
  proved require @tickets.get(request_id) is some(ticket) and ticket.agent is none
  proved require @seats.get(agent_id) is some(seat)
    and @is_best_for(seat, @tickets[request_id], now)
  proved require every _, other in @tickets {
    if other.agent is none and is_ahead(other, @tickets[request_id]) { not @can_serve(other, now) }
  }

  claim only_assigned(old self, self)
  claim @has_given(Assignment { request: request_id, agent: agent_id }, now)
  claim @seats[agent_id].load == (old @seats)[agent_id].load + 1
  claim other_seats_unchanged(old self, self, agent_id)
  claim other_tickets_unchanged(old self, self, request_id)

  claim every reserve: Reserve {
    supply(@seats, reserve, now)
      == supply(old @seats, reserve, now)
        - if has_all(@seats[agent_id].agent, reserve) { 1 } else { 0 }
  }

  claim every ticket: Ticket {
    if @can_serve(ticket, now) { (old self).can_serve(ticket, now) }
  }

  claim every made: Assignment {
    if @overlooks_untried_agent(made, now) { (old self).overlooks_untried_agent(made, now) }
  }

  claim not @overlooks_untried_agent(Assignment { request: request_id, agent: agent_id }, now)

  event = @next_event()
  @seats[agent_id].take_on(edit @tickets[request_id], event, now)
}
