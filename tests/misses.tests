import waitingroom { Agent, Holdup, MissLimit, Room }
import ./helpers {
  accept, agent, ask, assigned, at, decline, desk, finish, room_of, taken_back, transfer, why,
}

fn ann(miss_limit: MissLimit?, capacity: Size = 1) -> Agent {
  agent("Ann", "billing", capacity, answer_within: 20s, miss_limit: miss_limit)
}

fn state(room: Room) -> Text {
  seat = room.seat("Ann") else return "gone"
  "{seat.misses} missed{if seat.is_paused { ", paused" } else { "" }}"
}

// Adds a request, offers it to Ann, and takes it back 20 s later.
fn miss(edit room: Room, id: Str, now: Moment) {
  ask(edit room, id, now)
  expect assigned(edit room, now) == "{id}:Ann"
  expect taken_back(edit room, now + 20s) == "{id}:Ann"
}

test "an agent who reaches its miss limit is paused until it's resumed" {
  var room = room_of([ann(3, capacity: 2)])
  for id in ["r1", "r2"] { ask(edit room, id, at(0)) }
  expect assigned(edit room) == "r1:Ann r2:Ann"
  expect taken_back(edit room, at(20)) == "r1:Ann r2:Ann"
  expect state(room) == "2 missed"

  miss(edit room, "r3", at(20))
  expect room.explain("r1", at(40))
    == :held_up([Holdup { agent: "Ann", obstacles: [:paused, :passed(at(80))] }])

  room.resume("Ann")
  expect state(room) == "0 missed"
  expect assigned(edit room, at(50)) == ""
  expect room.next_deadline(at(50)) == at(80)
  expect assigned(edit room, at(80)) == "r1:Ann r2:Ann"
}

test "declining sets the count to zero" {
  var room = room_of([ann(2)])
  for id in ["r1", "r2", "r3"] { ask(edit room, id, at(0)) }
  expect assigned(edit room) == "r1:Ann"
  expect taken_back(edit room, at(20)) == "r1:Ann"
  expect assigned(edit room, at(20)) == "r2:Ann"
  expect decline(edit room, "r2", "Ann", at(25)) == "ok"
  expect assigned(edit room, at(25)) == "r3:Ann"
  expect taken_back(edit room, at(45)) == "r3:Ann"
  expect state(room) == "1 missed"
  expect room.next_deadline(at(45)) == at(80)
}

test "canceling a request or removing its agent is neither a pass nor a miss" {
  var room = desk([ann(1)])
  _ = room.cancel("r1")
  expect taken_back(edit room, at(20)) == ""
  expect state(room) == "0 missed"

  ask(edit room, "r2", at(20))
  expect assigned(edit room, at(20)) == "r2:Ann"
  room.set_agent(Agent { ..ann(1), answer_within: 5s })
  expect room.next_deadline(at(21)) == at(40)
  expect room.remove_agent("Ann") == ["r2"]
  room.set_agent(ann(1))
  expect assigned(edit room, at(30)) == "r2:Ann"
}

test "accepting an offer sets the count to zero, but accepting again doesn't" {
  var room = room_of([ann(none, capacity: 2)])
  miss(edit room, "r1", at(0))
  ask(edit room, "r2", at(20))
  expect assigned(edit room, at(20)) == "r2:Ann"
  expect accept(edit room, "r2", "Ann", at(20)) == "ok"
  expect state(room) == "0 missed"

  miss(edit room, "r3", at(20))
  expect accept(edit room, "r2", "Ann", at(40)) == "ok"
  expect state(room) == "1 missed"
}

test "an update keeps the count, and a lowered limit waits for the next miss" {
  var room = room_of([ann(none)])
  miss(edit room, "r1", at(0))
  miss(edit room, "r2", at(20))
  room.set_agent(ann(1))
  expect state(room) == "2 missed"
  miss(edit room, "r3", at(40))
  expect state(room) == "3 missed, paused"
}

test "answering a later offer doesn't end the pause" {
  var room = room_of([ann(1, capacity: 2)])
  for (id, second) in [("r1", 0), ("r2", 10)] {
    ask(edit room, id, at(second))
    expect assigned(edit room, at(second)) == "{id}:Ann"
  }

  expect taken_back(edit room, at(20)) == "r1:Ann"
  expect accept(edit room, "r2", "Ann", at(21)) == "ok"
  expect state(room) == "0 missed, paused"
}

test "an agent who accepts one of several offers doesn't miss the others" {
  var room = room_of([ann(2, capacity: 3)])
  for id in ["r1", "r2", "r3"] { ask(edit room, id, at(0)) }
  expect assigned(edit room) == "r1:Ann r2:Ann r3:Ann"
  expect accept(edit room, "r1", "Ann", at(19)) == "ok"
  expect taken_back(edit room, at(20)) == "r2:Ann r3:Ann"
  expect state(room) == "0 missed"

  expect assigned(edit room, at(20)) == ""
  expect assigned(edit room, at(80)) == "r2:Ann r3:Ann"
  expect accept(edit room, "r1", "Ann", at(90)) == "ok"
  expect taken_back(edit room, at(100)) == "r2:Ann r3:Ann"
  expect state(room) == "2 missed, paused"
}

// Ann has accepted r1, and was then offered r2, all at 0 s.
fn busy_desk() -> Room {
  var room = desk([ann(1, capacity: 3)])
  expect accept(edit room, "r1", "Ann", at(0)) == "ok"
  ask(edit room, "r2", at(0))
  expect assigned(edit room) == "r2:Ann"
  room
}

test "a decline after an offer excuses it, whatever the clock says" {
  var room = busy_desk()
  expect decline(edit room, "r1", "Ann", at(each(-5, 0, 25))) == "ok"
  expect taken_back(edit room, at(25)) == "r2:Ann"
  expect state(room) == "0 missed"
}

test "an earlier answer, a refused one, a transfer or being resumed excuses no offer" {
  var room = busy_desk()
  match each("earlier", "lapsed", "unskilled", "transfer", "resumed") {
    "earlier" => {}
    "lapsed" =>
      expect decline(edit room, "r2", "Ann", at(20)) == "the offer of request r2 has lapsed"
    "unskilled" => {
      room.set_agent(Agent { ..ann(1), skills: Set() })
      expect accept(edit room, "r2", "Ann", at(5))
        == "agent Ann can't take request r2: Ann lacks billing"
    }
    "transfer" => {
      room.set_agent(agent("Bo", "billing"))
      expect transfer(edit room, "r1", "Ann", "Bo", at(5)) == "ok"
    }
    else => room.resume("Ann")
  }

  expect taken_back(edit room, at(20)) == "r2:Ann"
  expect state(room) == "1 missed, paused"
}

test "finishing a request excuses no offer" {
  var room = busy_desk()
  expect finish(edit room, "r1", "Ann", at(10)) == "ok"
  expect taken_back(edit room, at(20)) == "r2:Ann"
  expect state(room) == "1 missed, paused"
}

test "accepting an earlier offer excuses one that came by a transfer" {
  bo = agent("Bo", "billing tech", capacity: 2, answer_within: 20s, miss_limit: 1)
  var room = room_of([agent("Ann", "billing"), bo])
  for id in ["r1", "r2"] { ask(edit room, id, at(0)) }
  expect assigned(edit room) == "r1:Ann r2:Bo"
  expect transfer(edit room, "r1", "Ann", "Bo", at(5)) == "ok"
  expect accept(edit room, "r2", "Bo", at(10)) == "ok"
  expect room.next_deadline(at(10)) == at(25)

  expect taken_back(edit room, at(25)) == "r1:Bo"
  expect room.seat("Bo")?.misses == 0 and room.seat("Bo")?.is_paused == false
  expect assigned(edit room, at(25)) == "r1:Ann"
}

test "an agent who is added again has no rest, pause or misses, but keeps its passes" {
  tired = Agent { ..ann(1, capacity: 2), rest: 60s }
  var room = desk([tired])
  expect accept(edit room, "r1", "Ann", at(0)) == "ok"
  ask(edit room, "r2", at(0))
  expect assigned(edit room) == "r2:Ann"
  expect finish(edit room, "r1", "Ann", at(10)) == "ok"
  expect taken_back(edit room, at(20)) == "r2:Ann"
  ask(edit room, "r3", at(20))
  expect why(room, "r3", at(20)) == "Ann is paused and is resting until {at(70)}"

  expect room.remove_agent("Ann") == []
  room.set_agent(tired)
  expect state(room) == "0 missed"
  expect assigned(edit room, at(25)) == "r3:Ann"
  expect room.ticket("r3")?.lapses_at == at(45)
  expect why(room, "r2", at(25)) == "Ann passed on it until {at(80)}"
}

expect MissLimit.of(0) is none and MissLimit.of(1) is not none
