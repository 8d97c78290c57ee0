import waitingroom { Request }
import ./helpers { agent, assigned, at, room_of, wish }

test "the deadlines come in order, and then run out" {
  var room = room_of([agent("ann", "", rest: 25s)])
  room.add_request(Request { id: "earlier" }, at(0))
  expect assigned(edit room) == "earlier:ann"
  _ = room.finish("earlier", "ann", at(0))
  preferred = [wish("french", 30s), wish("senior", 10s)]
  room.add_request(Request { id: "r", preferred, overflow_after: 20s }, at(1))

  var now = at(1)
  for second in [11, 21, 25, 31] {
    expect room.next_deadline(now) == at(second)
    now = at(second)
  }

  expect assigned(edit room, now) == "r:ann"
  expect room.next_deadline(now) is none
}

test "a request that has been assigned sets no deadline" {
  var room = room_of([agent("ann", "")])
  room.add_request(Request { id: "r", overflow_after: 20s }, at(0))
  expect assigned(edit room) == "r:ann"
  expect room.next_deadline(at(0)) is none
}

test "a wait that ends between assigning and asking for the deadline isn't missed" {
  var room = room_of([agent("ann", "")])
  room.add_request(Request { id: "r", preferred: [wish("french", 5s)] }, at(0))
  expect assigned(edit room, at(5) - 1us) == ""
  expect room.next_deadline(at(5)) == at(5)
  expect assigned(edit room, at(5)) == "r:ann"
  expect room.next_deadline(at(5)) is none
}

test "a skill that is preferred twice sets a deadline for each wait" {
  var room = room_of([agent("Ann", "billing")])
  preferred = [wish("senior", 10s), wish("senior", 45s)]
  room.add_request(Request { id: "r1", required: ["billing"], preferred }, at(0))
  expect room.next_deadline(at(0)) == at(10)
  expect assigned(edit room, at(10)) == ""
  expect room.next_deadline(at(10)) == at(45)
  expect assigned(edit room, at(45)) == "r1:Ann"
}
