import waitingroom { Agent, Preference, Room, Wait }

pub fn at(seconds: Int) -> Moment { Moment.from_seconds(seconds) }

// The skills are separated by spaces.
pub fn agent(id: Str, skills: Str, capacity: Size = 1) -> Agent {
  Agent { id, skills: Set.of(skills.words().map(skill => Text(skill))), capacity }
}

pub fn wish(skill: Str, drop_after: Wait) -> Preference { Preference { skill, drop_after } }

pub fn room_of(agents: [Agent]) -> Room {
  var room = Room.new()
  for each_agent in agents { room.set_agent(each_agent) }
  room
}

// Assigns what it can, and describes the result as in "r1:ann r2:bo".
pub fn assigned(edit room: Room, now: Moment = at(0)) -> Text {
  room.assign(now).map(made => "{made.request}:{made.agent}").join(" ")
}

pub fn why(room: Room, id: Str, now: Moment = at(0)) -> Text {
  "{room.explain(id, now) else return "not waiting"}"
}
