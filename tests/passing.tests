import waitingroom { Holdup, Request }
import ./helpers {
  accept, agent, ask, assigned, at, decline, desk, finish, room_of, taken_back, why,
}

test "a declined request keeps its place, and waits for its agent even if she's added again" {
  var room = desk([agent("Ann", "billing", answer_within: 20s)], retry_after: 30s)
  ask(edit room, "r2", at(1))
  expect decline(edit room, "r1", "Ann", at(5)) == "ok"
  expect room.waiting() == ["r1", "r2"]
  expect assigned(edit room, at(5)) == "r2:Ann"
  expect accept(edit room, "r2", "Ann", at(5)) == "ok"
  expect why(room, "r1", at(5)) == "Ann is full and passed on it until 1970-01-01T00:00:35.000Z"

  expect finish(edit room, "r2", "Ann", at(10)) == "ok"
  expect room.remove_agent("Ann") == []
  expect room.next_deadline(at(10)) == at(35)
  room.set_agent(agent("Ann", "billing", answer_within: 20s))
  expect room.next_deadline(at(10)) == at(35)
  expect assigned(edit room, at(34)) == ""
  expect assigned(edit room, at(35)) == "r1:Ann"
  expect room.ticket("r1")?.lapses_at == at(55)
}

test "handing a request back starts no rest, and a pass outlasts the overflow time" {
  ann = agent("Ann", "billing", rest: 20s)
  var room = room_of([ann, agent("Bo", "billing French", answer_within: 20s)])
  room.set_reserve(["French"], 1)
  room.add_request(Request { id: "r1", required: ["billing"], overflow_after: 40s }, at(0))
  expect assigned(edit room) == "r1:Ann"
  expect decline(edit room, "r1", "Ann", at(10)) == "ok"
  expect room.explain("r1", at(10)) == :held_up([
    Holdup { agent: "Ann", obstacles: [:passed(at(70))] },
    Holdup { agent: "Bo", obstacles: [:reserved(["French"], at(40))] },
  ])

  ask(edit room, "r2", at(10))
  expect assigned(edit room, at(10)) == "r2:Ann"
  expect room.next_deadline(at(10)) == at(40)
  _ = room.cancel("r2")
  expect assigned(edit room, at(40)) == "r1:Bo"
  expect room.ticket("r1")?.lapses_at == at(60)
}

test "a decline is refused as an accept is" {
  var room = desk([agent("Ann", "billing", answer_within: 20s)])
  ask(edit room, "r2", at(0))
  expect decline(edit room, "r3", "Ann", at(20)) == "there is no request r3"
  expect decline(edit room, "r2", "Ann", at(20)) == "request r2 hasn't been given to an agent"
  expect decline(edit room, "r1", "Bo", at(20)) == "request r1 isn't with agent Bo"
  expect decline(edit room, "r1", "Ann", at(20)) == "the offer of request r1 has lapsed"
}

test "each agent who has passed has its own retry wait" {
  var room = desk(["Ann", "Bo"].map(id => agent(id, "billing", answer_within: 20s)))
  expect decline(edit room, "r1", "Ann", at(5)) == "ok"
  expect assigned(edit room, at(5)) == "r1:Bo"
  expect accept(edit room, "r1", "Bo", at(6)) == "ok"
  expect room.next_deadline(at(6)) is none
  expect decline(edit room, "r1", "Bo", at(30)) == "ok"
  expect assigned(edit room, at(65) - 1us) == ""
  expect assigned(edit room, at(65)) == "r1:Ann"
  expect decline(edit room, "r1", "Ann", at(66)) == "ok"
  expect room.next_deadline(at(66)) == at(90)
}

test "an agent who has passed still counts toward a reserve, and its pass is explained last" {
  var room = desk(["Ann", "Bo"].map(id => agent(id, "billing French", answer_within: 20s)))
  expect decline(edit room, "r1", "Ann", at(0)) == "ok"
  room.set_reserve(["French"], 2)
  expect room.explain("r1", at(0)) == :held_up([
    Holdup { agent: "Ann", obstacles: [:reserved(["French"], none), :passed(at(60))] },
    Holdup { agent: "Bo", obstacles: [:reserved(["French"], none)] },
  ])

  room.set_reserve(["French"], 1)
  expect assigned(edit room) == "r1:Bo"
}

test "a pass is forgotten when its request leaves" {
  var room = desk([agent("Ann", "billing", answer_within: 20s)])
  expect decline(edit room, "r1", "Ann", at(5)) == "ok"
  _ = room.cancel("r1")
  ask(edit room, "r1", at(5))
  expect assigned(edit room, at(5)) == "r1:Ann"
}

test "with no retry wait, a request goes straight back" {
  var room = desk([agent("Ann", "billing", answer_within: 20s)], retry_after: 0s)
  expect decline(edit room, "r1", "Ann", at(5)) == "ok"
  expect assigned(edit room, at(5)) == "r1:Ann"
}

test "a second pass after the clock is set back doesn't cut the first one's wait short" {
  var room = desk([agent("Ann", "billing")])
  expect decline(edit room, "r1", "Ann", at(100)) == "ok"
  expect assigned(edit room, at(160)) == "r1:Ann"
  expect decline(edit room, "r1", "Ann", at(50)) == "ok"
  expect room.next_deadline(at(50)) == at(160)
}

test "a retry wait that outlasts the last Moment is never over" {
  forever = Duration.from_ms(Int.max_value())
  last = at(0) + forever
  var room = desk([agent("Ann", "billing", answer_within: 20s)], retry_after: forever)
  expect decline(edit room, "r1", "Ann", at(5)) == "ok"
  expect room.next_deadline(at(5)) == last
  expect assigned(edit room, last) == ""
  expect room.next_deadline(last) is none
}

test "an agent who has never passed comes first, however versatile" {
  absent = ["Ann", "Bo", "Cy", "Di"].map(id => agent(id, "billing", answer_within: 20s))
  var room = desk(absent + [agent("Eve", "billing tech")])
  for (second, previous, next) in [(20, "Ann", "Bo"), (40, "Bo", "Cy"), (60, "Cy", "Di")] {
    expect taken_back(edit room, at(second)) == "r1:{previous}"
    expect assigned(edit room, at(second)) == "r1:{next}"
  }

  expect taken_back(edit room, at(80)) == "r1:Di"
  expect assigned(edit room, at(80)) == "r1:Eve"
}

test "once all have passed, the agent whose latest retry wait ended first comes first" {
  var room = desk([agent("Ann", "billing"), agent("Bo", "billing tech")], retry_after: 0s)
  for (second, previous, next) in [(1, "Ann", "Bo"), (2, "Bo", "Ann"), (3, "Ann", "Bo")] {
    expect decline(edit room, "r1", previous, at(second)) == "ok"
    expect assigned(edit room, at(second)) == "r1:{next}"
  }

  expect decline(edit room, "r1", "Bo", at(4)) == "ok"
  room.pause("Ann")
  expect assigned(edit room, at(4)) == "r1:Bo"
}

test "versatility decides between agents whose retry waits ended together" {
  var room = desk([agent("Ann", "billing tech")])
  room.set_agent(agent("Bo", "billing"))
  expect decline(edit room, "r1", "Ann", at(5)) == "ok"
  expect assigned(edit room, at(5)) == "r1:Bo"
  expect decline(edit room, "r1", "Bo", at(5)) == "ok"
  expect assigned(edit room, at(65)) == "r1:Bo"
}

test "an agent who is reserved doesn't come first for never having passed" {
  var room = room_of([agent("Ann", "billing"), agent("Bo", "billing French")])
  room.set_reserve(["French"], 1)
  ask(edit room, "r1", at(0))
  expect assigned(edit room) == "r1:Ann"
  expect decline(edit room, "r1", "Ann", at(5)) == "ok"
  expect assigned(edit room, at(5)) == ""
  expect room.next_deadline(at(5)) == at(65)
  expect assigned(edit room, at(65)) == "r1:Ann"
}

test "a pass counts against its agent for that request alone, even if she's added again" {
  var room =
    desk([agent("Ann", "billing"), agent("Bo", "billing tech", capacity: 2)], retry_after: 0s)
  expect decline(edit room, "r1", "Ann", at(5)) == "ok"
  expect room.remove_agent("Ann") == []
  room.set_agent(agent("Ann", "billing"))
  ask(edit room, "r2", at(5))
  expect assigned(edit room, at(5)) == "r1:Bo r2:Ann"
}
