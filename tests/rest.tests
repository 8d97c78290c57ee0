import waitingroom { Request, Room }
import ./helpers { agent, assigned, at, room_of }

// Ann is carrying a and b, has a third place free, and rests for a minute after each request.
fn busy_room() -> Room {
  var room = room_of([agent("ann", "", capacity: 3, rest: 60s)])
  for id in ["a", "b"] { room.add_request(Request { id }, at(0)) }
  _ = room.assign(at(0))
  room.add_request(Request { id: "c" }, at(0))
  room
}

test "a resting agent gets nothing, even though it has places free" {
  var room = busy_room()
  expect room.finish("a", "ann", at(10)).agent == "ann"
  expect assigned(edit room, at(70) - 1us) == ""
  expect assigned(edit room, at(70)) == "c:ann"
}

test "each finished request starts the rest again" {
  var room = busy_room()
  _ = room.finish("a", "ann", at(10))
  _ = room.finish("b", "ann", at(20))
  expect room.seat("ann")?.rests_until == at(80)
}

test "nothing cuts a rest short" {
  var room = busy_room()
  _ = room.finish("a", "ann", at(10))
  room.set_agent(agent("ann", "", capacity: 3, rest: 1s))
  _ = room.finish("b", "ann", at(20))
  room.resume("ann")
  expect assigned(edit room, at(69)) == ""
}

test "canceling starts no rest" {
  var room = busy_room()
  _ = room.cancel("a")
  expect assigned(edit room) == "c:ann"
}

test "an agent without a rest period never rests, even if the clock is set back" {
  var room = busy_room()
  room.set_agent(agent("ann", "", 3))
  _ = room.finish("a", "ann", at(10))
  expect assigned(edit room, at(5)) == "c:ann"
}

test "a paused agent keeps its requests, and gets no more until it's resumed" {
  var room = busy_room()
  room.pause("ann")
  room.set_agent(agent("ann", "", 9))
  expect assigned(edit room) == "" and room.seat("ann")?.load == 2
  room.resume("ann")
  expect assigned(edit room) == "c:ann"
}

test "a call with a wrong id is refused" {
  var room = busy_room()
  for id in ["ann", "nobody"] {
    expect room.finish("c", id, at(0)) fails :still_waiting("c")
    expect room.finish("x", id, at(0)) fails :unknown_request("x")
  }

  expect room.finish("a", "nobody", at(0)) fails :not_with_agent("a", "nobody")
  expect room.pause("x") fails :unknown_agent("x")
  expect room.resume("x") fails :unknown_agent("x")
  expect room.add_request(Request { id: "a" }, at(0)) fails :duplicate_request("a")
  expect assigned(edit room) == "c:ann"
}
