import waitingroom { AnswerTime, Request }
import ./helpers {
  accept, agent, ask, assigned, at, decline, desk, finish, room_of, taken_back, why, wish,
}

// Bo is more versatile, so at their desk r1 is offered to Ann, until 20 s.
const ann = agent("Ann", "billing", answer_within: 20s)
const bo = agent("Bo", "billing tech", answer_within: 20s)

test "an offer has to be accepted, by its own agent, before it can be finished" {
  var room = desk([ann, bo])
  expect room.ticket("r1")?.lapses_at == at(20)
  expect room.next_deadline(at(0)) == at(20)
  expect finish(edit room, "r1", "Ann", at(5)) == "request r1 hasn't been accepted"
  expect accept(edit room, "r1", "Bo", at(5)) == "request r1 isn't with agent Bo"

  expect taken_back(edit room, at(19)) == ""
  expect accept(edit room, "r1", "Ann", at(19)) == "ok"
  expect room.ticket("r1")?.lapses_at is none
  expect room.next_deadline(at(19)) is none
  expect accept(edit room, "r1", "Ann", at(25)) == "ok"
  expect taken_back(edit room, at(30)) == ""
  expect finish(edit room, "r1", "Ann", at(30)) == "ok"
}

test "an offer lapses on the very moment, and keeps its place until it's taken back" {
  var room = desk([ann, bo])
  expect room.next_deadline(at(20) - 1us) == at(20)
  expect accept(edit room, "r1", "Ann", at(20)) == "the offer of request r1 has lapsed"
  expect decline(edit room, "r1", "Ann", at(20)) == "the offer of request r1 has lapsed"
  expect room.next_deadline(at(25)) == at(25)
  expect assigned(edit room, at(25)) == ""
  expect room.carried_by("Ann") == ["r1"]

  expect taken_back(edit room, at(25)) == "r1:Ann"
  expect room.seat("Ann")?.misses == 1
  expect assigned(edit room, at(25)) == "r1:Bo"
  expect room.next_deadline(at(25)) == at(45)
  expect accept(edit room, "r1", "Ann", at(26)) == "request r1 isn't with agent Ann"
}

test "offers are taken back in the order of the line, and retry waits count from then" {
  var room = room_of([agent("Ann", "billing", capacity: 4, rest: 99s, answer_within: 20s)])
  for (id, since, offered) in [("c", 2, 5), ("a", 0, 6), ("b", 1, 7), ("d", 0, 20)] {
    ask(edit room, id, at(since))
    expect assigned(edit room, at(offered)) == "{id}:Ann"
  }

  expect taken_back(edit room, at(30)) == "a:Ann b:Ann c:Ann"
  expect room.waiting() == ["a", "b", "c"]
  expect room.carried_by("Ann") == ["d"]
  expect why(room, "a", at(30)) == "Ann passed on it until 1970-01-01T00:01:30.000Z"
}

test "a lapse comes last among the reasons for a refusal" {
  var room = desk([ann, bo])
  ask(edit room, "r2", at(0))
  expect accept(edit room, "r3", "Ann", at(30)) == "there is no request r3"
  expect accept(edit room, "r2", "Ann", at(30)) == "request r2 hasn't been given to an agent"
  expect accept(edit room, "r1", "Cy", at(30)) == "request r1 isn't with agent Cy"
  expect finish(edit room, "r1", "Bo", at(30)) == "request r1 isn't with agent Bo"
  expect finish(edit room, "r1", "Ann", at(30)) == "request r1 hasn't been accepted"
}

test "an agent with no answer time has accepted at once" {
  var room = desk([agent("Ann", "billing")])
  room.set_agent(ann)
  expect room.ticket("r1")?.lapses_at is none
  expect accept(edit room, "r1", "Ann", at(99)) == "ok"
  expect finish(edit room, "r1", "Ann", at(99)) == "ok"
}

test "a rest, a pause or an update leaves an offer standing" {
  var room = room_of([agent("Ann", "billing", capacity: 2, rest: 60s, answer_within: 20s)])
  for id in ["r1", "r2", "r3"] { ask(edit room, id, at(0)) }
  expect assigned(edit room) == "r1:Ann r2:Ann"
  expect why(room, "r3") == "Ann is full"
  expect accept(edit room, "r1", "Ann", at(1)) == "ok"
  expect finish(edit room, "r1", "Ann", at(2)) == "ok"
  room.pause("Ann")
  room.set_agent(agent("Ann", "tech"))
  expect room.next_deadline(at(2)) == at(20)
  room.set_agent(agent("Ann", "billing"))
  expect accept(edit room, "r2", "Ann", at(19)) == "ok"
}

test "accepting an offer needs the required skills, and nothing else is judged again" {
  var room = room_of([agent("Ann", "billing French", answer_within: 20s)])
  room.add_request(Request { id: "r1", required: ["French"] }, at(0))
  expect assigned(edit room) == "r1:Ann"
  room.set_agent(ann)
  expect accept(edit room, "r1", "Ann", at(5))
    == "agent Ann can't take request r1: Ann lacks French"
  expect room.ticket("r1")?.lapses_at == at(20)

  room.set_agent(agent("Ann", "billing French", capacity: 0, answer_within: 20s))
  expect accept(edit room, "r1", "Ann", at(10)) == "ok"
  room.set_agent(ann)
  expect accept(edit room, "r1", "Ann", at(15)) == "ok"
  expect finish(edit room, "r1", "Ann", at(15)) == "ok"
}

test "a refused accept names each missing required skill once, unless the offer has lapsed" {
  var room = room_of([agent("Ann", "billing French tech senior", answer_within: 20s)])
  required: List<Text> = ["tech", "billing", "French", "tech"]
  room.add_request(Request { id: "r1", required, preferred: [wish("senior", 45s)] }, at(0))
  expect assigned(edit room) == "r1:Ann"
  room.set_agent(ann)
  expect accept(edit room, "r1", "Ann", at(20)) == "the offer of request r1 has lapsed"
  expect accept(edit room, "r1", "Ann", at(19))
    == "agent Ann can't take request r1: Ann lacks tech and French"

  room.set_agent(agent("Ann", "billing French tech", answer_within: 20s))
  expect accept(edit room, "r1", "Ann", at(19)) == "ok"
}

test "an agent who has lost a required skill can still decline" {
  var room = desk([ann, bo])
  room.set_agent(agent("Ann", "tech"))
  expect decline(edit room, "r1", "Ann", at(5)) == "ok"
}

test "removing an agent ends its offer" {
  var room = desk([ann, bo])
  room.pause("Bo")
  expect room.remove_agent("Ann") == ["r1"]
  expect room.ticket("r1")?.lapses_at is none
  expect room.next_deadline(at(30)) is none
}

expect AnswerTime.of(0s) is none and AnswerTime.of(1us) is not none
