import waitingroom { Holdup, Request }
import ./helpers { agent, ask, assigned, at, desk, finish, room_of }

const ann = agent("Ann", "billing", rest: 20s)
const bo = agent("Bo", "billing", rest: 20s)

test "a removed agent's late report doesn't finish another agent's work" {
  var room = desk([ann, bo])
  expect room.remove_agent("Ann") == ["r1"]
  expect finish(edit room, "r1", "Ann", at(5)) == "request r1 hasn't been given to an agent"
  expect assigned(edit room, at(10)) == "r1:Bo"

  room.add_request(Request { id: "r2", required: ["billing"] }, at(15))
  expect finish(edit room, "r1", "Ann", at(20)) == "request r1 isn't with agent Ann"
  expect assigned(edit room, at(40)) == ""
  expect room.explain("r2", at(40)) == :held_up([Holdup { agent: "Bo", obstacles: [:full] }])

  expect finish(edit room, "r1", "Bo", at(50)) == "ok"
  expect room.next_deadline(at(50)) == at(70)
  expect assigned(edit room, at(70)) == "r2:Bo"
  for id in ["Ann", "Bo"] {
    expect finish(edit room, "r1", id, at(80)) == "there is no request r1"
  }
}

test "an agent in the room can't finish another's request, and doesn't rest for trying" {
  var room = desk([ann, bo])
  expect finish(edit room, "r1", "Bo", at(5)) == "request r1 isn't with agent Bo"
  expect room.carried_by("Ann") == ["r1"]
  room.add_request(Request { id: "r2", required: ["billing"] }, at(5))
  expect assigned(edit room, at(5)) == "r2:Bo"
}

test "a late finish of a canceled request ends a new one that has the same id" {
  var room = room_of([agent("Ann", "billing")])
  ask(edit room, "line1", at(0))
  expect assigned(edit room) == "line1:Ann"
  _ = room.cancel("line1")
  ask(edit room, "line1", at(5))
  expect assigned(edit room, at(5)) == "line1:Ann"

  expect finish(edit room, "line1", "Ann", at(6)) == "ok"
  expect room.ticket("line1") is none
  expect room.waiting() == [] and room.carried_by("Ann") == []
}
