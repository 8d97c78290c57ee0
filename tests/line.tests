import waitingroom { Request, Room }
import ./helpers { at }

test "the line is ordered by waiting time, and then by the order of adding" {
  var room = Room.new()
  room.add_request(Request { id: "gone" }, at(0))
  room.add_request(Request { id: "z" }, at(5))
  room.add_request(Request { id: "a" }, at(5))
  room.add_request(Request { id: "transferred" }, at(1))
  room.add_request(Request { id: "m" }, at(5))
  expect room.cancel("gone").since == at(0)
  expect room.waiting() == ["transferred", "z", "a", "m"]
}

test "an id can't be used twice until its request has left" {
  var room = Room.new()
  room.add_request(Request { id: "r" }, at(0))
  expect room.add_request(Request { id: "r" }, at(9)) fails :duplicate_request("r")
  expect room.ticket("r")?.since == at(0)

  _ = room.cancel("r")
  expect room.cancel("r") fails :unknown_request("r")
  room.add_request(Request { id: "r" }, at(9))
  expect room.ticket("r")?.since == at(9)
}
