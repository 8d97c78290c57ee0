import waitingroom { Refusal, Request, Room }
import ./helpers { agent, assigned, at, room_of }

test "the line is ordered by waiting time, and then by the order of adding" {
  var room = Room.new()
  room.add_request(Request { id: "gone" }, at(0))
  room.add_request(Request { id: "z" }, at(5))
  room.add_request(Request { id: "a" }, at(5))
  room.add_request(Request { id: "transferred" }, at(1))
  room.add_request(Request { id: "m" }, at(5))
  expect room.cancel("gone").since == at(0)
  expect room.waiting() == ["transferred", "z", "a", "m"]
}

test "an id can't be used twice until its request has left" {
  var room = Room.new()
  room.add_request(Request { id: "r" }, at(0))
  expect room.add_request(Request { id: "r" }, at(9)) fails :duplicate_request("r")
  expect room.ticket("r")?.since == at(0)

  _ = room.cancel("r")
  expect room.cancel("r") fails :unknown_request("r")
  room.add_request(Request { id: "r" }, at(9))
  expect room.ticket("r")?.since == at(9)
}

test "the requests of an agent who leaves go back to their old places in line" {
  var room = room_of([agent("ann", "", 2), agent("bo", "")])
  for second, id in ["a", "b", "c", "d"] { room.add_request(Request { id }, at(second)) }
  expect assigned(edit room, at(9)) == "a:ann b:bo c:ann"

  expect room.remove_agent("ann") == ["a", "c"]
  expect room.waiting() == ["a", "c", "d"] and room.carried_by("bo") == ["b"]
  expect room.remove_agent("ann") fails :unknown_agent("ann")
  expect room.finish("a", "ann", at(9)) fails :still_waiting("a")

  room.set_agent(agent("ann", ""))
  expect assigned(edit room, at(9)) == "a:ann"
}

test "a refusal says what was wrong" {
  expect "{Refusal.duplicate_request("r")}" == "request r is already in the room"
  expect "{Refusal.unknown_request("r")}" == "there is no request r"
  expect "{Refusal.still_waiting("r")}" == "request r hasn't been given to an agent"
  expect "{Refusal.unknown_agent("ann")}" == "there is no agent ann"
}
