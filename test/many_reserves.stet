// A room with a reserve for each agent should be about as quick as one with a single reserve.
import waitingroom { Agent, Request, Room }

const agent_count = 500
const now = Moment.epoch()

// This is wide enough for a busy machine. Looking over the agents for each reserve is far beyond
// it.
const allowed_ratio = 8

// Either way, the reserves keep one of each agent's three places.
fn reserved_room(has_many_reserves: Bool) -> Room {
  var room = Room.new()
  for n in 0..agent_count {
    room.set_agent(Agent { id: "agent{n}", skills: Set.of(["common", "rare{n}"]), capacity: 3 })
    if has_many_reserves { room.set_reserve("rare{n}", 1) }
  }

  if not has_many_reserves { room.set_reserve("common", agent_count) }
  for n in 0..4 * agent_count { room.add_request(Request { id: "request{n}" }, now) }
  room
}

// The best of a few runs, so that a pause of the machine doesn't count.
fn time_of(room: Room, work: fn(Room) -> Bool) -> Duration {
  var best = 1h
  for _ in 0..3 {
    began = Clock.monotonic()
    if not work(room) { panic("the room gave the wrong answer") }
    best = min(best, Clock.monotonic() - began)
  }

  best
}

fn keeps_pace(label: Str, one: Room, many: Room, work: fn(Room) -> Bool) -> Bool {
  with_one = time_of(one, work)
  with_many = time_of(many, work)
  Console.print("{label}: {with_one} with one reserve, and {with_many} with {agent_count}")
  with_many <= with_one * allowed_ratio
}

fn count_assigned(take room: Room) -> Int { room.assign(now).size }

fn main() -> u8 {
  one = reserved_room(false)
  many = reserved_room(true)
  is_quick = keeps_pace("filling", one, many, room => count_assigned(room) == 2 * agent_count)
  if is_quick { 0 } else { 1 }
}
