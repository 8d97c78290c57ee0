import waitingroom { Agent, AnswerTime, MissLimit, Preference, Request, Room, Wait }

// Every other helper takes its time as a Moment, as the room does.
pub fn at(seconds: Int) -> Moment { Moment.from_seconds(seconds) }

// The skills are separated by spaces.
pub fn agent(
  id: Str,
  skills: Str,
  capacity: Size = 1,
  rest: Wait = 0s,
  answer_within: AnswerTime? = none,
  miss_limit: MissLimit? = none,
) -> Agent {
  skill_set = Set.of(skills.words().map(skill => Text(skill)))
  Agent { id, skills: skill_set, capacity, rest, answer_within, miss_limit }
}

pub fn wish(skill: Str, drop_after: Wait) -> Preference { Preference { skill, drop_after } }

pub fn room_of(agents: [Agent]) -> Room {
  var room = Room.new()
  for each_agent in agents { room.set_agent(each_agent) }
  room
}

// A room of these agents, in which r1 requires billing and has gone to Ann at 0 s.
pub fn desk(agents: [Agent], retry_after: Wait = 60s) -> Room {
  var room = room_of(agents)
  room.add_request(Request { id: "r1", required: ["billing"], retry_after }, at(0))
  expect assigned(edit room) == "r1:Ann"
  room
}

// Assigns what it can, and describes the result as in "r1:ann r2:bo".
pub fn assigned(edit room: Room, now: Moment = at(0)) -> Text {
  room.assign(now).map(made => "{made.request}:{made.agent}").join(" ")
}

// Takes back the lapsed offers, and describes them in the same way.
pub fn taken_back(edit room: Room, now: Moment) -> Text {
  room.take_back(now).map(offer => "{offer.request}:{offer.agent}").join(" ")
}

pub fn why(room: Room, id: Str, now: Moment = at(0)) -> Text {
  "{room.explain(id, now) else return "not waiting"}"
}

// Adds a request for billing.
pub fn ask(edit room: Room, id: Str, since: Moment) {
  room.add_request(Request { id, required: ["billing"] }, since)
}

// These return "ok", or the words of the refusal.
pub fn accept(edit room: Room, request_id: Str, agent_id: Str, now: Moment) -> Text {
  room.accept(request_id, agent_id, now) catch refusal { return "{refusal}" }
  "ok"
}

pub fn decline(edit room: Room, request_id: Str, agent_id: Str, now: Moment) -> Text {
  room.decline(request_id, agent_id, now) catch refusal { return "{refusal}" }
  "ok"
}

pub fn finish(edit room: Room, request_id: Str, agent_id: Str, now: Moment) -> Text {
  _ = room.finish(request_id, agent_id, now) catch refusal { return "{refusal}" }
  "ok"
}

pub fn transfer(
  edit room: Room,
  request_id: Str,
  agent_id: Str,
  colleague_id: Str,
  now: Moment,
) -> Text {
  room.transfer(request_id, agent_id, colleague_id, now) catch refusal { return "{refusal}" }
  "ok"
}
