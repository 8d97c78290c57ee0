// What a request asks for.

part of waitingroom

pub data Request {
  id: Text,
  required: List<Skill> = [],
  preferred: List<Preference> = [],
  overflow_after: Wait? = none,  // How long it waits before it may break a reserve, if it ever may.
  retry_after: Wait = 60s,       // How long it's kept from an agent who has passed on it.
}

// A skill that is as good as required until the request has waited for the given time.
pub data Preference { skill: Skill, drop_after: Wait }

// Each preferred skill once, with its wait. One that is listed twice is kept for the longer wait.
fn Request.waits(self) -> Map<Skill, Wait> {
  claim are_waits_of(self, result)

  var waits = Map<Skill, Wait>()
  for wish in @preferred {
    waits[wish.skill] = max(wish.drop_after, waits.get(wish.skill) else 0s)
  }

  waits
}

// A request in a room.
pub type Ticket {
  pub readonly request: Request,
  pub readonly since: Moment,              // When it began to wait.
  pub readonly agent: Text? = none,        // Who is carrying it. This is none while it waits.
  pub readonly lapses_at: Moment? = none,  // This is none unless it's an unaccepted offer.
  passes: Map<Text, Moment> = Map(),       // When each agent who has passed on it last did so.
  added_event: EventNumber,                // The event that added it.
  given_event: EventNumber = 0,            // The last event that gave it out, or 0 for none.
}

// Lower goes first. Requests that began to wait together keep the order in which they were added.
fn Ticket.place_in_line(self) -> (Moment, EventNumber) { (@since, @added_event) }

// This subtracts the times, which is exact. Adding the wait to a time would be clamped.
fn Ticket.has_waited(self, wait: Wait, now: Moment) -> Bool { now - @since >= wait }

fn Ticket.has_lapsed(self, now: Moment) -> Bool { @lapses_at is some(end) and end <= now }

// When the agent's latest retry wait began, if it has ever passed on the request.
inline fn Ticket.last_pass(self, agent_id: Str) -> Moment? {
  if @passes.is_empty() { return none }  // This is asked of each agent, and few requests have any.
  @passes.get(agent_id)
}

// When the agent's retry wait ends, if it has passed on the request and that wait isn't over.
inline fn Ticket.passed_until(self, agent_id: Str, now: Moment) -> Moment? {
  passed_at = try @last_pass(agent_id)
  if now - passed_at >= @request.retry_after { none } else { passed_at + @request.retry_after }
}

// Ends its time with an agent, and any offer. It still has its place in line.
fn Ticket.return_to_line(edit self) {
  @agent = none
  @lapses_at = none
}

fn Ticket.overflows_at(self) -> Moment? { @since + try @request.overflow_after }

// Whether these skills include all that the request requires.
fn Ticket.is_qualified(self, skills: Set<Skill>) -> Bool {
  @request.required.all(skill => skills.has(skill))
}

// The required skills that aren't among these, once each and in the request's order.
fn Ticket.missing_skills(self, skills: Set<Skill>) -> List<Skill> {
  claim are_missing_from(skills, @request, result)

  Set.of(@request.required.filter(skill => not skills.has(skill))).keys()
}

// Whether these skills include all that the request still insists on.
inline fn Ticket.is_satisfied_by(self, skills: Set<Skill>, now: Moment) -> Bool {
  @is_qualified(skills)
    and @request.preferred.all(wish => @has_waited(wish.drop_after, now) or skills.has(wish.skill))
}

// Whether the request may take one of a reserve's places. A dropped preference still counts as
// asking for its skill, or else waiting longer could narrow the group of agents.
fn Ticket.may_take_reserved(self, reserve: Reserve, now: Moment) -> Bool {
  claim result == is_entitled(self, reserve, now)

  @request.required.any(skill => reserve.has(skill))
    or @request.preferred.any(wish => reserve.has(wish.skill))
    or (@request.overflow_after is some(wait) and @has_waited(wait, now))
}
