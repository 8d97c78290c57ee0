import waitingroom { Request, Room }
import ./helpers {
  accept, agent, ask, assigned, at, decline, desk, finish, room_of, taken_back, transfer, why, wish,
}

// The words that refuse a transfer of r1.
fn refused(colleague_id: Str, reason: Str) -> Text {
  "agent {colleague_id} can't take request r1: {colleague_id} {reason}"
}

test "a transfer goes to the chosen colleague, and starts no rest" {
  ann = agent("Ann", "billing", rest: 20s)
  var room = desk([ann, agent("Bo", "billing tech"), agent("Cy", "billing")])
  expect transfer(edit room, "r1", "Ann", "Bo", at(10)) == "ok"
  expect room.carried_by("Bo") == ["r1"]
  expect room.carried_by("Ann") == []
  expect room.seat("Ann")?.load == 0 and room.seat("Ann")?.rests_until is none
  expect finish(edit room, "r1", "Ann", at(15)) == "request r1 isn't with agent Ann"
  expect finish(edit room, "r1", "Bo", at(15)) == "ok"
}

test "a transfer goes ahead of the line, and frees the first agent's place at once" {
  var room = room_of([agent("Ann", "billing")])
  room.add_request(Request { id: "r1", required: ["tech"] }, at(0))
  ask(edit room, "r2", at(1))
  expect assigned(edit room, at(1)) == "r2:Ann"
  ask(edit room, "r3", at(2))

  room.set_agent(agent("Bo", "billing tech"))
  expect transfer(edit room, "r2", "Ann", "Bo", at(5)) == "ok"
  expect room.next_deadline(at(5)) == at(5)
  expect assigned(edit room, at(5)) == "r3:Ann"
  expect why(room, "r1", at(5)) == "Bo is full"
}

test "a transfer to a colleague who has an answer time is an offer like any other" {
  var room = desk([agent("Ann", "billing"), agent("Bo", "billing tech", answer_within: 20s)])
  expect transfer(edit room, "r1", "Ann", "Bo", at(10)) == "ok"
  expect room.next_deadline(at(10)) == at(30)
  expect transfer(edit room, "r1", "Bo", "Ann", at(15)) == "request r1 hasn't been accepted"

  ask(edit room, "r2", at(30))
  expect taken_back(edit room, at(30)) == "r1:Bo"
  expect room.seat("Bo")?.misses == 1
  expect room.waiting() == ["r1", "r2"]
  expect assigned(edit room, at(30)) == "r1:Ann r2:Bo"
  expect room.ticket("r2")?.lapses_at == at(50)
}

test "a transfer is refused as a finish would be, and then for its colleague" {
  var room = desk([agent("Ann", "billing", capacity: 2)])
  room.add_request(Request { id: "r2", required: ["tech"] }, at(0))
  expect transfer(edit room, "r9", "Ann", "Cy", at(5)) == "there is no request r9"
  expect transfer(edit room, "r2", "Ann", "Cy", at(5)) == "request r2 hasn't been given to an agent"
  expect transfer(edit room, "r1", "Ann", "Cy", at(5)) == "there is no agent Cy"
  expect transfer(edit room, "r1", "Bo", "Cy", at(5)) == "request r1 isn't with agent Bo"
  expect transfer(edit room, "r1", "Ann", "Ann", at(5)) == "agent Ann can't take request r1"
  expect room.carried_by("Ann") == ["r1"]
}

test "an offer can't be transferred to anyone, whether or not it has lapsed" {
  var room = desk([agent("Ann", "billing", answer_within: 20s), agent("Bo", "billing")])
  expect transfer(edit room, "r1", "Ann", each("Ann", "Bo", "Cy"), at(each(19, 20)))
    == "request r1 hasn't been accepted"
}

test "the colleague needs the required skills and a free place" {
  bo = agent("Bo", "billing", rest: 20s)
  var room = room_of([agent("Ann", "billing"), bo, agent("Cy", "tech"), agent("Di", "billing")])
  room.pause("Di")
  for id in ["r1", "r2"] { ask(edit room, id, at(0)) }
  expect assigned(edit room) == "r1:Ann r2:Bo"
  for (id, reason) in [("Bo", "is full"), ("Cy", "lacks billing"), ("Di", "is paused")] {
    expect transfer(edit room, "r1", "Ann", id, at(5)) == refused(id, reason)
  }

  expect finish(edit room, "r2", "Bo", at(10)) == "ok"
  expect transfer(edit room, "r1", "Ann", "Bo", at(29))
    == refused("Bo", "is resting until {at(30)}")
  expect transfer(edit room, "r1", "Ann", "Bo", at(30)) == "ok"
}

test "the colleague needs a preferred skill until its wait is over" {
  var room = room_of([agent("Ann", "billing senior"), agent("Bo", "billing")])
  request = Request { id: "r1", required: ["billing"], preferred: [wish("senior", 45s)] }
  room.add_request(request, at(0))
  expect assigned(edit room) == "r1:Ann"
  expect transfer(edit room, "r1", "Ann", "Bo", at(44))
    == refused("Bo", "lacks senior (preferred until {at(45)})")
  expect transfer(edit room, "r1", "Ann", "Bo", at(45)) == "ok"
  expect transfer(edit room, "r1", "Bo", "Ann", at(46)) == "ok"
}

test "the colleague counts as just given a request in later ties" {
  var room = desk([agent("Ann", "billing"), agent("Bo", "billing"), agent("Cy", "billing")])
  expect transfer(edit room, "r1", "Ann", "Bo", at(5)) == "ok"
  expect finish(edit room, "r1", "Bo", at(10)) == "ok"
  for id in ["r2", "r3", "r4"] { ask(edit room, id, at(10)) }
  expect assigned(edit room, at(10)) == "r2:Cy r3:Ann r4:Bo"
}

test "a transfer changes nobody's count of misses" {
  var room = room_of(["Ann", "Bo"].map(id => agent(id, "billing", answer_within: 20s)))
  for id in ["m1", "m2"] { ask(edit room, id, at(0)) }
  expect assigned(edit room) == "m1:Ann m2:Bo"
  expect taken_back(edit room, at(20)) == "m1:Ann m2:Bo"
  for id in ["m1", "m2"] { _ = room.cancel(id) }

  room.set_agent(agent("Ann", "billing"))
  ask(edit room, "r1", at(20))
  expect assigned(edit room, at(20)) == "r1:Ann"
  expect transfer(edit room, "r1", "Ann", "Bo", at(25)) == "ok"
  expect room.seat("Ann")?.misses == 1 and room.seat("Bo")?.misses == 1
  expect accept(edit room, "r1", "Bo", at(30)) == "ok"
  expect transfer(edit room, "r1", "Bo", "Ann", at(35)) == "ok"
  expect room.seat("Ann")?.misses == 1 and room.seat("Bo")?.misses == 0
}

test "a transfer doesn't go back to an agent who declined until that retry wait is over" {
  var room = desk([agent("Ann", "billing"), agent("Bo", "billing")])
  expect decline(edit room, "r1", "Ann", at(10)) == "ok"
  expect assigned(edit room, at(10)) == "r1:Bo"
  expect transfer(edit room, "r1", "Bo", "Ann", at(69))
    == refused("Ann", "passed on it until {at(70)}")
  expect transfer(edit room, "r1", "Bo", "Ann", at(70)) == "ok"
}

test "a transfer takes a reserve's last place only once the request overflows" {
  var room = room_of([agent("Ann", "billing"), agent("Bo", "billing French")])
  room.set_reserve(["French"], 1)
  room.add_request(Request { id: "r1", required: ["billing"], overflow_after: 120s }, at(0))
  expect assigned(edit room) == "r1:Ann"
  expect transfer(edit room, "r1", "Ann", "Bo", at(119))
    == refused("Bo", "is reserved for French until {at(120)}")
  expect transfer(edit room, "r1", "Ann", "Bo", at(120)) == "ok"
}

test "a transfer may take a place that a reserve can spare, or one that's kept for the request" {
  var room = desk([agent("Ann", "billing", capacity: 3), agent("Bo", "billing French", 2)])
  room.set_reserve(["French"], 1)
  ask(edit room, "r2", at(0))
  room.add_request(Request { id: "r3", preferred: [wish("French", 0s)] }, at(0))
  expect assigned(edit room) == "r2:Ann r3:Ann"
  expect transfer(edit room, "r1", "Ann", "Bo", at(5)) == "ok"
  expect transfer(edit room, "r2", "Ann", "Bo", at(5))
    == "agent Bo can't take request r2: Bo is reserved for French"
  expect transfer(edit room, "r3", "Ann", "Bo", at(5)) == "ok"
}

// Ann carries r1 and r2, and Bo has the only free place among the French speakers.
fn french_desk(reserved_places: Size) -> Room {
  var room = desk([agent("Ann", "billing French", capacity: 2, rest: 20s)])
  ask(edit room, "r2", at(0))
  expect assigned(edit room) == "r2:Ann"
  room.set_agent(agent("Bo", "billing French German"))
  room.set_reserve(["French"], reserved_places)
  room
}

test "the first agent's freed place makes up for the colleague's, even in a reserve that's short" {
  var room = french_desk(each(1, 2, 9))
  expect transfer(edit room, "r1", "Ann", "Bo", at(5)) == "ok"
}

test "a freed place makes up for nothing if the reserve can't count it" {
  var room = french_desk(1), broken = "French"
  match each("paused", "resting", "still full", "outside a second reserve") {
    "paused" => room.pause("Ann")
    "resting" => expect finish(edit room, "r2", "Ann", at(1)) == "ok"
    "still full" => room.set_agent(agent("Ann", "billing French", capacity: 1))
    else => {
      room.set_reserve(["French", "German"], 1)
      broken = "French or German"
    }
  }

  expect transfer(edit room, "r1", "Ann", "Bo", at(5)) == refused("Bo", "is reserved for {broken}")
}

test "an agent who is paused, resting and has lost the skills can still transfer" {
  var room = french_desk(0)
  expect finish(edit room, "r2", "Ann", at(1)) == "ok"
  room.pause("Ann")
  room.set_agent(agent("Ann", "tech"))
  expect transfer(edit room, "r1", "Ann", "Bo", at(5)) == "ok"
}

test "a refused transfer says why, unless it's to oneself" {
  var room = room_of([
    agent("Ann", "billing tech"),
    agent("Bo", "billing tech French"),
    agent("Cy", "sales"),
    agent("Di", "billing tech", capacity: 0),
  ])

  room.set_reserve(["French"], 1)
  for id in ["Cy", "Di"] { room.pause(id) }
  room.add_request(Request { id: "r1", required: ["tech", "billing"] }, at(0))
  expect assigned(edit room) == "r1:Ann"
  for (id, words) in [
    ("Bo", "agent Bo can't take request r1: Bo is reserved for French"),
    ("Cy", "agent Cy can't take request r1: Cy lacks tech and billing"),
    ("Di", "agent Di can't take request r1: Di is paused and is full"),
    ("Ann", "agent Ann can't take request r1"),
  ] {
    expect transfer(edit room, "r1", "Ann", id, at(5)) == words
  }
}

test "a refused transfer doesn't name a reserve that the freed place would keep whole" {
  var room = room_of([agent("Ann", "billing French"), agent("Bo", "billing French")])
  room.set_reserve(["French"], 1)
  ask(edit room, "r1", at(0))
  expect assigned(edit room) == "r1:Ann"
  expect decline(edit room, "r1", "Ann", at(1)) == "ok"
  expect assigned(edit room, at(1)) == "r1:Bo"
  expect transfer(edit room, "r1", "Bo", "Ann", at(5))
    == "agent Ann can't take request r1: Ann passed on it until 1970-01-01T00:01:01.000Z"
  expect transfer(edit room, "r1", "Bo", "Ann", at(61)) == "ok"
}

test "a refused transfer names no reserve for a full colleague, and nothing at all for oneself" {
  var room = room_of([agent("Ann", "billing senior"), agent("Bo", "billing senior")])
  request = Request { id: "r1", required: ["billing"], preferred: [wish("senior", 45s)] }
  room.add_request(request, at(0))
  expect assigned(edit room) == "r1:Ann"
  expect decline(edit room, "r1", "Ann", at(1)) == "ok"
  expect assigned(edit room, at(1)) == "r1:Bo"

  room.set_agent(agent("Ann", "billing French", capacity: 0))
  room.pause("Ann")
  room.set_reserve(["French"], 1)
  expect transfer(edit room, "r1", "Bo", "Ann", at(5))
    == "agent Ann can't take request r1: Ann is paused and is full"
      + " and lacks senior (preferred until 1970-01-01T00:00:45.000Z)"
      + " and passed on it until 1970-01-01T00:01:01.000Z"

  room.set_agent(agent("Bo", "sales"))
  expect transfer(edit room, "r1", "Bo", "Bo", at(5)) == "agent Bo can't take request r1"
}

test "a calling program can match on the reason" {
  var room = desk([agent("Ann", "billing"), agent("Bo", "billing French"), agent("Cy", "tech")])
  room.set_reserve(["French"], 1)
  expect room.transfer("r1", "Ann", "Ann", at(5)) fails :cannot_take("r1", "Ann", :same_agent)
  expect room.transfer("r1", "Ann", "Bo", at(5)) fails :cannot_take("r1", "Bo", :held_up([
    :reserved(["French"], none),
  ]))
  expect room.transfer("r1", "Ann", "Cy", at(5)) fails :cannot_take("r1", "Cy", :lacks_required([
    "billing",
  ]))
}
