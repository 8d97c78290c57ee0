import waitingroom { Request }
import ./helpers { agent, assigned, at, room_of, wish }

test "a preferred skill is dropped at its stated wait, and no sooner" {
  var room = room_of([agent("ann", "billing")])
  room.add_request(Request { id: "r", preferred: [wish("french", 30s)] }, at(100))
  expect assigned(edit room, at(130) - 1us) == ""
  expect assigned(edit room, at(130)) == "r:ann"
}

test "the group widens one preference at a time, in whatever order they're listed" {
  preferred = [wish("french", 60s), wish("senior", 30s)]
  var room = room_of([agent("ann", "french"), agent("bo", "senior")])
  for id in ["a", "b"] { room.add_request(Request { id, preferred }, at(0)) }
  expect assigned(edit room, at(29)) == ""
  expect assigned(edit room, at(30)) == "a:ann"
  expect assigned(edit room, at(59)) == ""
  expect assigned(edit room, at(60)) == "b:bo"
}

test "a dropped preference settles a tie, but doesn't outrank versatility" {
  var room = room_of([agent("ann", "french senior"), agent("bo", "sales"), agent("cy", "french")])
  for id in ["a", "b"] {
    room.add_request(Request { id, preferred: [wish("french", 0s)] }, at(0))
  }

  expect assigned(edit room) == "a:cy b:bo"
}

test "a skill that is listed twice follows the stricter listing" {
  var room = room_of([agent("ann", "", 2)])
  room.add_request(Request { id: "a", required: ["x"], preferred: [wish("x", 1s)] }, at(0))
  room.add_request(Request { id: "b", preferred: [wish("x", 1s), wish("x", 9s)] }, at(0))
  expect assigned(edit room, at(8)) == ""
  expect assigned(edit room, at(9)) == "b:ann"
}

test "a skill that is preferred several times counts once in a tie" {
  var room = room_of([agent("ann", "french sales"), agent("bo", "senior tax")])
  preferred = "french french french senior tax".words().map(skill => wish(skill, 0s))
  room.add_request(Request { id: "r", preferred }, at(0))
  expect assigned(edit room) == "r:bo"
}

test "a clock that is set back drops no preference, and doesn't stop the room" {
  var room = room_of([agent("ann", "", 2)])
  room.add_request(Request { id: "a", preferred: [wish("french", 30s)] }, at(100))
  room.add_request(Request { id: "b" }, at(100))
  expect assigned(edit room, at(0)) == "b:ann"
}

test "a wait that reaches past the last moment never ends" {
  forever = Duration.from_seconds(Int.max_value())
  var room = room_of([agent("ann", "")])
  room.add_request(Request { id: "r", preferred: [wish("french", forever)] }, at(0))
  expect assigned(edit room, at(0) + forever) == ""
}

test "even a wait of zero isn't over before the request's starting time" {
  var room = room_of([agent("ann", "")])
  room.add_request(Request { id: "r", preferred: [wish("french", 0s)] }, at(10))
  expect assigned(edit room, at(9)) == ""
  expect assigned(edit room, at(10)) == "r:ann"
}

test "time with an agent who then leaves counts as waiting" {
  var room = room_of([agent("ann", "french"), agent("bo", "")])
  room.add_request(Request { id: "r", preferred: [wish("french", 60s)] }, at(0))
  expect assigned(edit room) == "r:ann"
  expect room.remove_agent("ann") == ["r"]
  expect assigned(edit room, at(60)) == "r:bo"
}
