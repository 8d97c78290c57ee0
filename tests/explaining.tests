import waitingroom { Holdup, Request }
import ./helpers { agent, assigned, at, room_of, why, wish }

test "only a waiting request has an explanation" {
  var room = room_of([agent("ann", "")])
  expect room.explain("r", at(0)) is none
  room.add_request(Request { id: "r" }, at(0))
  expect why(room, "r") == "an agent can take it now"
  expect assigned(edit room) == "r:ann"
  expect room.explain("r", at(0)) is none
}

test "the skills that nobody has are named" {
  var room = room_of([agent("ann", "billing"), agent("bo", "french")])
  room.add_request(Request { id: "a", required: ["welsh", "billing", "tax"] }, at(0))
  room.add_request(Request { id: "b", required: ["french", "billing"] }, at(0))
  expect why(room, "a") == "no agent has welsh or tax"
  expect why(room, "b") == "no agent has all that it requires"
}

test "an empty room is the reason for a request that requires nothing" {
  var room = room_of([])
  room.add_request(Request { id: "r1" }, at(0))
  room.add_request(Request { id: "r2", required: ["billing"] }, at(0))
  room.add_request(Request { id: "r3", preferred: [wish("senior", 45s)] }, at(0))
  expect why(room, "r1") == "there are no agents"
  expect why(room, "r2") == "no agent has billing"
  expect why(room, "r3") == "there are no agents"

  room.set_agent(agent("Ann", "billing"))
  room.pause("Ann")
  expect why(room, "r1") == "Ann is paused"
}

test "every obstacle of every qualified agent is given" {
  var room = room_of([agent("cy", "tax french", rest: 60s)])
  room.add_request(Request { id: "earlier" }, at(0))
  expect assigned(edit room) == "earlier:cy"
  _ = room.finish("earlier", "cy", at(0))
  for other in [agent("bo", "tax", 0), agent("di", "sales"), agent("ann", "tax french welsh")] {
    room.set_agent(other)
  }

  room.pause("bo")
  room.set_reserve(["welsh"], 1)
  preferred = [wish("french", 30s)]
  room.add_request(Request { id: "r", required: ["tax"], preferred, overflow_after: 45s }, at(5))
  expect room.explain("r", at(5)) == :held_up([
    Holdup { agent: "ann", obstacles: [:reserved(["welsh"], at(50))] },
    Holdup { agent: "bo", obstacles: [:paused, :full, :lacks_preferred("french", at(35))] },
    Holdup { agent: "cy", obstacles: [:resting(at(60))] },
  ])

  expect why(room, "r", at(5))
    == "ann is reserved for welsh until 1970-01-01T00:00:50.000Z; "
      + "bo is paused and is full and lacks french (preferred until 1970-01-01T00:00:35.000Z); "
      + "cy is resting until 1970-01-01T00:01:00.000Z"

  expect room.explain("r", at(50)) == :ready
}

test "a reserve isn't blamed for an agent who has no free place" {
  var room = room_of([agent("ann", "welsh"), agent("bo", "welsh", 0)])
  room.set_reserve(["welsh"], 1)
  room.add_request(Request { id: "r" }, at(0))
  expect why(room, "r") == "ann is reserved for welsh; bo is full"
}

test "each missing preference and each reserve is given, and not just the first" {
  var room = room_of([agent("ann", "german tax welsh")])
  for skill in ["german", "tax", "welsh"] { room.set_reserve([skill], 1) }
  preferred = [wish("french", 30s), wish("sales", 5s), wish("tax", 30s), wish("senior", 20s)]
  room.add_request(Request { id: "r", preferred }, at(0))
  expect room.explain("r", at(5)) == :held_up([
    Holdup {
      agent: "ann",
      obstacles: [
        :lacks_preferred("french", at(30)),
        :lacks_preferred("senior", at(20)),
        :reserved(["german"], none),
        :reserved(["welsh"], none),
      ],
    },
  ])
}

test "a skill that is listed twice is named once, with the time that it's really dropped" {
  var room = room_of([agent("ann", "")])
  room.add_request(Request { id: "a", preferred: [wish("x", 1s), wish("x", 9s)] }, at(0))
  room.add_request(Request { id: "b", required: ["welsh", "tax", "welsh"] }, at(0))
  expect why(room, "a") == "ann lacks x (preferred until 1970-01-01T00:00:09.000Z)"
  expect why(room, "b") == "no agent has welsh or tax"
}
