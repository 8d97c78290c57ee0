import waitingroom { Request }
import ./helpers { agent, assigned, at, finish, room_of, why }

test "an agent needs every required skill" {
  var room = room_of([agent("ann", "billing"), agent("bo", "french")])
  room.add_request(Request { id: "r", required: ["billing", "french"] }, at(0))
  expect assigned(edit room) == ""

  room.set_agent(agent("bo", "billing french"))
  expect assigned(edit room) == "r:bo"
  expect room.ticket("r")?.agent == "bo" and room.waiting() == []
}

test "the longest waiting request that can be served goes first" {
  var room = room_of([agent("ann", "billing", 2)])
  room.add_request(Request { id: "stuck", required: ["french"] }, at(0))
  room.add_request(Request { id: "late" }, at(3))
  room.add_request(Request { id: "second" }, at(2))
  room.add_request(Request { id: "first" }, at(1))
  expect assigned(edit room, at(3)) == "first:ann second:ann"
  expect room.waiting() == ["stuck", "late"]
}

test "the least versatile agent is filled before a more versatile one is used" {
  var room = room_of([agent("ann", "billing french", 9), agent("bo", "billing", 2)])
  for id in ["a", "b", "c"] {
    room.add_request(Request { id, required: ["billing"] }, at(0))
  }

  expect assigned(edit room) == "a:bo b:bo c:ann"
}

test "equal agents take turns, and the less loaded goes first" {
  var room = room_of([agent("bo", "", 9), agent("ann", "", 9)])
  for id in ["a", "b"] { room.add_request(Request { id }, at(0)) }
  expect assigned(edit room) == "a:bo b:ann"

  _ = room.cancel("b")
  for id in ["c", "d"] { room.add_request(Request { id }, at(0)) }
  expect assigned(edit room) == "c:ann d:bo"
}

test "a new agent's turn in a tie counts from its joining" {
  var room = room_of([agent("ann", "")])
  room.add_request(Request { id: "a" }, at(0))
  expect assigned(edit room) == "a:ann"
  _ = room.finish("a", "ann", at(0))

  room.set_agent(agent("bo", ""))
  for id in ["b", "c"] { room.add_request(Request { id }, at(0)) }
  expect assigned(edit room) == "b:ann c:bo"
}

test "an agent whose capacity is lowered gets nothing until it has room again" {
  var room = room_of([agent("ann", "", 2)])
  for id in ["a", "b", "c"] { room.add_request(Request { id }, at(0)) }
  expect assigned(edit room) == "a:ann b:ann"

  room.set_agent(agent("ann", "", 1))
  _ = room.cancel("a")
  expect assigned(edit room) == "" and room.seat("ann")?.load == 1
  _ = room.cancel("b")
  expect assigned(edit room) == "c:ann"
}

test "nothing is assigned without agents, or to one that has no capacity" {
  var room = room_of([])
  expect assigned(edit room) == ""
  room.add_request(Request { id: "r" }, at(0))
  expect assigned(edit room) == ""
  room.set_agent(agent("ann", "", 0))
  expect assigned(edit room) == ""
}

test "ids and skills are compared exactly" {
  var room = room_of([agent("Ann", "French")])
  room.add_request(Request { id: "r1", required: ["french"] }, at(0))
  room.add_request(Request { id: "R1", required: ["French"] }, at(0))
  expect assigned(edit room) == "R1:Ann"
  expect why(room, "r1") == "no agent has french"
  expect finish(edit room, "R1", "ann", at(0)) == "request R1 isn't with agent ann"
}
