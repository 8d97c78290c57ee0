import waitingroom { Request }
import ./helpers { agent, assigned, at, room_of, wish }

test "other work takes only the places beyond the reserve" {
  var room = room_of([agent("ann", "french", 2), agent("bo", "french", 2)])
  room.set_reserve(["french"], 2)
  for id in ["a", "b", "c"] { room.add_request(Request { id }, at(0)) }
  expect assigned(edit room, at(1_000_000)) == "a:ann b:bo"

  room.add_request(Request { id: "d", required: ["french"] }, at(1))
  expect assigned(edit room, at(1)) == "d:ann"

  room.set_reserve(["french"], 0)
  expect assigned(edit room, at(1)) == "c:bo"
}

test "a reserve is broken at the overflow time, and no sooner" {
  var room = room_of([agent("ann", "french")])
  room.set_reserve(["french"], 1)
  room.add_request(Request { id: "patient", overflow_after: 90s }, at(0))
  room.add_request(Request { id: "urgent", overflow_after: 30s }, at(10))
  expect assigned(edit room, at(40) - 1us) == ""
  expect assigned(edit room, at(40)) == "urgent:ann"
}

test "overflowing gives up no skill" {
  var room = room_of([agent("ann", "french")])
  room.add_request(Request { id: "a", required: ["x"], overflow_after: 0s }, at(0))
  room.add_request(Request { id: "b", preferred: [wish("x", 9s)], overflow_after: 0s }, at(0))
  expect assigned(edit room, at(8)) == ""
}

test "a more versatile agent is used to spare a reserve" {
  var room = room_of([agent("ann", "french"), agent("bo", "billing sales")])
  room.set_reserve(["french"], 1)
  room.add_request(Request { id: "r" }, at(0))
  expect assigned(edit room) == "r:bo"
}

test "a request that prefers the skill may use its reserve, before and after its wait" {
  var room = room_of([agent("ann", "french")])
  room.set_reserve(["french"], 1)
  room.add_request(Request { id: "r", preferred: [wish("french", 30s)] }, at(0))
  expect assigned(edit room, at(each(0, 60))) == "r:ann"
}

test "the places of a resting or paused agent don't fill a reserve" {
  var room = room_of([agent("ann", "french", rest: 60s)])
  room.add_request(Request { id: "a" }, at(0))
  expect assigned(edit room) == "a:ann"
  _ = room.finish("a", "ann", at(0))

  for id in ["bo", "cy"] { room.set_agent(agent(id, "french")) }
  room.pause("cy")
  room.set_reserve(["french"], 1)
  room.add_request(Request { id: "b" }, at(0))
  expect assigned(edit room, at(59)) == ""
  expect assigned(edit room, at(60)) == "b:ann"
}

test "asking for one reserved skill doesn't open the reserve for another" {
  var room = room_of([agent("ann", "french german")])
  for skill in ["french", "german"] { room.set_reserve([skill], 1) }
  room.add_request(Request { id: "r", required: ["french"], overflow_after: 30s }, at(0))
  expect assigned(edit room, at(29)) == ""
  expect assigned(edit room, at(30)) == "r:ann"
}

test "huge capacities are added up exactly" {
  var room = room_of(List.filled_by(300, n => agent("agent{n}", "french", 1 << 56)))
  room.set_reserve(["french"], 1 << 56)
  room.add_request(Request { id: "r" }, at(0))
  expect assigned(edit room) == "r:agent0"
}

test "a rest after other work can leave a reserve empty" {
  var room = room_of([agent("ann", "french", capacity: 2, rest: 60s)])
  room.set_reserve(["french"], 1)
  room.add_request(Request { id: "other" }, at(0))
  expect assigned(edit room) == "other:ann"
  _ = room.finish("other", "ann", at(0))
  room.add_request(Request { id: "r", required: ["french"] }, at(0))
  expect assigned(edit room, at(59)) == ""
  expect assigned(edit room, at(60)) == "r:ann"
}

test "an overflowing request breaks a reserve rather than use a more versatile agent" {
  var room = room_of([agent("ann", "french"), agent("bo", "billing sales")])
  room.set_reserve(["french"], 1)
  room.add_request(Request { id: "r", overflow_after: 30s }, at(0))
  expect assigned(edit room, at(30)) == "r:ann"
}

test "time with an agent who then leaves counts toward the overflow time" {
  var room = room_of([agent("ann", "french"), agent("bo", "")])
  room.set_reserve(["french"], 1)
  room.add_request(Request { id: "r", overflow_after: 60s }, at(0))
  expect assigned(edit room) == "r:bo"
  expect room.remove_agent("bo") == ["r"]
  expect assigned(edit room, at(59)) == ""
  expect assigned(edit room, at(60)) == "r:ann"
}
