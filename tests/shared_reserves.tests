import waitingroom { Holdup, Request, Reserve, Room }
import ./helpers { agent, ask, assigned, at, room_of, why, wish }

// Ann is the only speaker of both French and German, which share a reserve of one place.
fn language_desk() -> Room {
  var room = room_of([agent("Ann", "billing French German")])
  room.set_reserve(["French", "German"], 1)
  room
}

fn held_by(agent_id: Str, reserves: [Reserve]) -> Holdup {
  Holdup { agent: agent_id, obstacles: reserves.map(reserve => :reserved(reserve, none)) }
}

test "a shared reserve serves the callers of each of its skills, and keeps out the rest" {
  var room = language_desk()
  room.add_request(Request { id: "b", required: ["billing"] }, at(0))
  room.add_request(Request { id: "g", required: ["German"] }, at(1))
  room.add_request(Request { id: "f", required: ["French"] }, at(2))
  expect assigned(edit room, at(2)) == "g:Ann"
  _ = room.finish("g", "Ann", at(30))
  expect assigned(edit room, at(30)) == "f:Ann"
  _ = room.finish("f", "Ann", at(60))
  expect assigned(edit room, at(60)) == ""
  expect why(room, "b", at(60)) == "Ann is reserved for French or German"
}

test "a shared reserve is broken at the overflow time, and no sooner" {
  var room = language_desk()
  room.add_request(Request { id: "b", required: ["billing"], overflow_after: 120s }, at(0))
  expect assigned(edit room, at(119)) == ""
  expect why(room, "b", at(119))
    == "Ann is reserved for French or German until 1970-01-01T00:02:00.000Z"
  expect room.next_deadline(at(119)) == at(120)
  expect assigned(edit room, at(120)) == "b:Ann"
}

test "an agent with only some of a reserve's skills is neither counted nor held back" {
  var room = language_desk()
  room.set_agent(agent("Bo", "billing French"))
  for id in ["b1", "b2"] {
    room.add_request(Request { id, required: ["billing"] }, at(0))
  }

  expect assigned(edit room) == "b1:Bo"
  expect why(room, "b2") == "Ann is reserved for French or German; Bo is full"
  room.set_agent(agent("Cy", "French German"))
  expect assigned(edit room) == "b2:Ann"
}

test "a reserve stops keeping an agent who loses one of its skills" {
  var room = language_desk()
  ask(edit room, "r1", at(0))
  expect assigned(edit room) == ""
  room.set_agent(agent("Ann", "billing French"))
  expect room.next_deadline(at(5)) == at(5)
  expect assigned(edit room, at(5)) == "r1:Ann"
}

test "reserves that overlap are separate, and a request has to get past each" {
  var room = language_desk()
  room.set_reserve(["German"], 1)
  room.add_request(Request { id: "f", required: ["French"] }, at(0))
  room.add_request(Request { id: "b", required: ["billing"] }, at(1))
  expect assigned(edit room, at(1)) == ""
  expect room.explain("f", at(1)) == :held_up([held_by("Ann", [["German"]])])
  expect room.explain("b", at(1)) == :held_up([held_by("Ann", [["German"], ["French", "German"]])])

  room.set_reserve(["German", "French", "German"], 0)
  expect room.explain("b", at(1)) == :held_up([held_by("Ann", [["German"]])])
  room.set_reserve(["German"], 0)
  expect assigned(edit room, at(1)) == "f:Ann"
}

test "a request that prefers any of a reserve's skills may use it, before and after its wait" {
  var room = language_desk()
  room.add_request(Request { id: "r", preferred: [wish(each("French", "German"), 30s)] }, at(0))
  expect assigned(edit room, at(each(0, 60))) == "r:Ann"
}

test "setting a reserve again, in any order, replaces its places" {
  var room = room_of([agent("Ann", "French German", 4)])
  for id in ["a", "b", "c", "d"] { room.add_request(Request { id }, at(0)) }
  room.set_reserve(["French", "German"], 3)
  expect assigned(edit room) == "a:Ann"
  room.set_reserve(["German", "French", "French"], 1)
  expect assigned(edit room) == "b:Ann c:Ann"
}

test "a reserve for skills that nobody has together holds nobody" {
  var room = room_of([agent("Ann", "French"), agent("Bo", "German")])
  room.set_reserve(["French", each("German", "Welsh")], 9)
  for id in ["a", "b"] { room.add_request(Request { id }, at(0)) }
  expect assigned(edit room) == "a:Ann b:Bo"
}

test "a reserve's skills are named once each, and sorted as ids are" {
  var room = room_of([agent("Ann", "tax Welsh billing")])
  room.set_reserve(["tax", "billing", "Welsh", "tax"], 1)
  room.add_request(Request { id: "r" }, at(0))
  expect why(room, "r") == "Ann is reserved for Welsh or billing or tax"
}

test "reserves are explained by their number of skills, and then in the agent's order" {
  var room = room_of([agent("Ann", "c a b")])
  for skills in ["a b", "a", "b c", "a b c", "b", "c", "a c"] {
    room.set_reserve(skills.words().map(skill => Text(skill)), 1)
  }

  room.add_request(Request { id: "r" }, at(0))
  expect room.explain("r", at(0)) == :held_up([
    held_by("Ann", [["c"], ["a"], ["b"], ["a", "c"], ["b", "c"], ["a", "b"], ["a", "b", "c"]]),
  ])
}

test "a reserve has to name a skill" { expect Reserve.of([]) is none }
