// Says why a request is still waiting.

part of waitingroom

pub type Explanation =
  // An agent suits it now. The next call of assign serves it, unless requests that have waited
  // longer use up the places first.
  | ready
  // No agent has all the required skills. This lists those that nobody has at all, and is empty if
  // only the combination is missing.
  | nobody_qualifies(List<Skill>)
  // The request requires nothing, and the room has no agents.
  | no_agents
  // Some agents have the required skills, and this lists each of them, in order of id.
  | held_up(List<Holdup>)

// Everything that keeps one qualified agent from taking a request. Reserves are only listed for an
// agent who has a free place.
pub data Holdup { agent: Text, obstacles: List<Obstacle> }

pub type Obstacle =
  | paused
  | full
  | resting(Moment)                 // With the end of the rest.
  | lacks_preferred(Skill, Moment)  // With the time at which the preference is dropped.
  // With the reserve's skills, sorted, and the time at which the request overflows, if it ever
  // does.
  | reserved(Reserve, Moment?)
  | passed(Moment)  // With the end of the retry wait.

// Says why a request is waiting. Returns none if no waiting request has this id.
pub fn Room.explain(self, request_id: Str, now: Moment) -> Explanation? {
  claim (result is not none) == (@tickets.get(request_id) is some(ticket) and ticket.agent is none)
  claim if result is some(explanation) { @is_explained_by(@tickets[request_id], explanation, now) }
  claim if result is some(:held_up(holdups)) {
    every j in 0..holdups.size {
      every i in 0..j { holdups[i].agent < holdups[j].agent }
    }
  }

  // Skills are only blamed if an agent who had none would really be unfit for the request.
  claim if result is some(:nobody_qualifies(_)) { @tickets[request_id].request.required.size > 0 }

  ticket = try @tickets.get(request_id)
  if ticket.agent is not none { return none }
  if @seats.is_empty() and ticket.request.required.is_empty() { return :no_agents }

  waits = ticket.request.waits()
  holds = @holds(@free_seats(now), now)
  var holdups = List<Holdup>()
  for id, seat in @seats {
    invariant every holdup in holdups { @is_true_holdup(ticket, holdup, now) }
    invariant every other_id, other in @seats {
      if not _rest.has(other_id) and has_required(other.agent, ticket.request) {
        not @suits(other, ticket, now) and any holdup in holdups { holdup.agent == other_id }
      }
    }

    invariant every holdup in holdups { not _rest.has(holdup.agent) }
    invariant holdups.all_distinct(holdup => holdup.agent)

    if not ticket.is_qualified(seat.agent.skills) { continue }
    obstacles = @obstacles_for(ticket, seat, waits, holds, now)
    if obstacles.is_empty() { return :ready }
    holdups.push(Holdup { agent: id, obstacles })
  }

  if holdups.is_empty() {
    return :nobody_qualifies(@absent_skills(ticket.request.required))
  }

  holdups.sort_by(holdup => holdup.agent[..])
  :held_up(holdups)
}

// Those of the skills that no agent has, once each.
fn Room.absent_skills(self, skills: [Skill]) -> List<Skill> {
  claim result.all_distinct(skill => skill)
  claim every skill in result { skills.has(skill) and @is_absent(skill) }
  claim every skill in skills {
    if @is_absent(skill) { result.has(skill) }
  }

  var absent = Set<Skill>()
  for at, skill in skills {
    invariant every found in absent { skills.has(found) and @is_absent(found) }
    invariant every done in skills[..at] {
      if @is_absent(done) { absent.has(done) }
    }

    if not @seats.any((_, seat) => seat.agent.skills.has(skill)) { absent.add(skill) }
  }

  absent.keys()
}

fn Room.obstacles_for(
  self,
  ticket: Ticket,
  seat: Seat,
  waits: Map<Skill, Wait>,
  holds: Holds,
  now: Moment,
) -> List<Obstacle> {
  proved require are_waits_of(ticket.request, waits) and @are_holds_on(seat, holds, now)
  proved require identical(@seats.get(seat.agent.id), some(seat))
  proved require has_required(seat.agent, ticket.request)
  claim result.is_empty() == @suits(seat, ticket, now)
  claim every obstacle in result { @is_true_obstacle(ticket, seat, obstacle, now) }
  claim @lists_every_obstacle(ticket, seat, result, now)
  claim result.all_distinct(obstacle => obstacle)

  var obstacles = List<Obstacle>()
  if seat.is_paused { obstacles.push(:paused) }
  if seat.load >= seat.agent.capacity { obstacles.push(:full) }
  if seat.rests_until is some(end) and now < end { obstacles.push(:resting(end)) }
  for skill, wait in waits {
    invariant obstacles.all_distinct(obstacle => obstacle)
    invariant every obstacle in obstacles {
      obstacle is not :reserved(_, _)
        and if obstacle is :lacks_preferred(done, _) { not _rest.has(done) } else { true }
    }

    invariant every obstacle in obstacles { @is_true_obstacle(ticket, seat, obstacle, now) }
    invariant every done, its_wait in waits {
      if not _rest.has(done) and not seat.agent.skills.has(done) and now - ticket.since < its_wait {
        obstacles.has(:lacks_preferred(done, ticket.since + its_wait))
      }
    }

    if not seat.agent.skills.has(skill) and not ticket.has_waited(wait, now) {
      obstacles.push(:lacks_preferred(skill, ticket.since + wait))
    }
  }

  obstacles += @reserves_in_the_way(ticket, seat, holds, now)
  if ticket.passed_until(seat.agent.id, now) is some(end) { obstacles.push(:passed(end)) }
  obstacles
}

// An agent with no free place has none that a reserve could be holding, so it gets none of these.
fn Room.reserves_in_the_way(
  self,
  ticket: Ticket,
  seat: Seat,
  holds: Holds,
  now: Moment,
) -> List<Obstacle> {
  proved require @are_holds_on(seat, holds, now)
  proved require identical(@seats.get(seat.agent.id), some(seat))
  claim result.all_distinct(obstacle => obstacle)
  claim every obstacle in result {
    obstacle is :reserved(_, _) and @is_true_obstacle(ticket, seat, obstacle, now)
  }

  claim every reserve, _ in @reserves {
    if @is_held_by(seat, reserve, now) and not is_entitled(ticket, reserve, now) {
      result.has(:reserved(reserve, overflow_time(ticket)))
    }
  }

  held = holds.get(seat.agent.id) else return []
  var in_the_way = held.filter(reserve => not ticket.may_take_reserved(reserve, now))
  in_the_way.sort_by(reserve => listing_order(reserve, seat.agent))
  prove every reserve in held {
    if not is_entitled(ticket, reserve, now) { in_the_way.has(reserve) }
  }

  obstacles: List<Obstacle> = in_the_way.map(reserve => :reserved(reserve, ticket.overflows_at()))
  prove every at, reserve in in_the_way {
    obstacles[at] == :reserved(reserve, overflow_time(ticket))
  }

  prove every reserve in in_the_way { obstacles.has(:reserved(reserve, overflow_time(ticket))) }
  prove every reserve, _ in @reserves {
    if @is_held_by(seat, reserve, now) { held.has(reserve) }
  }

  obstacles
}

// Reserves with fewer skills come first, and the order of the agent's skills settles the rest.
fn listing_order(reserve: Reserve, agent: Agent) -> (Int, List<Int>) {
  (reserve.size, reserve.filter_map(skill => agent.skills.position(skill)).sorted())
}

Explanation is Shown {
  fn text(self) -> Text {
    match self {
      :ready => "an agent can take it now"
      :nobody_qualifies(missing) if missing.is_empty() => "no agent has all that it requires"
      :nobody_qualifies(missing) => "no agent has {missing.join(" or ")}"
      :no_agents => "there are no agents"
      :held_up(holdups) => holdups.map(holdup => "{holdup}").join("; ")
    }
  }
}

Holdup is Shown {
  fn text(self) -> Text {
    "{@agent} {@obstacles.map(obstacle => "{obstacle}").join(" and ")}"
  }
}

Obstacle is Shown {
  fn text(self) -> Text {
    match self {
      :paused => "is paused"
      :full => "is full"
      :resting(end) => "is resting until {end}"
      :lacks_preferred(skill, end) => "lacks {skill} (preferred until {end})"
      :reserved(skills, some(end)) => "is reserved for {skills.join(" or ")} until {end}"
      :reserved(skills, none) => "is reserved for {skills.join(" or ")}"
      :passed(end) => "passed on it until {end}"
    }
  }
}
