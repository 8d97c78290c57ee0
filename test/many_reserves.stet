// Each call that reads the reserves should be about as quick with a reserve for each agent as it is
// with a single one.
import waitingroom { Agent, Request, Room }

const agent_count = 500
const now = Moment.epoch()

// This is wide enough for a busy machine. Looking over the agents for each reserve is far beyond
// it.
const allowed_ratio = 8

// What each agent's own reserve is for.
type Layout =
  | own_skill
  | own_and_common_skills  // Every reserve also names skills that everybody has.
  | own_combination        // No skill is rare, but no two agents have the same ones.

fn reserved_skills(layout: Layout, n: Int) -> List<Text> {
  match layout {
    :own_skill => ["rare{n}"]
    :own_and_common_skills => ["common", "rare{n}", "universal"]
    :own_combination => ["language{n % 20}", "product{n / 20}"]
  }
}

// Either way, the reserves keep one of each agent's three places.
fn reserved_room(layout: Layout, has_many_reserves: Bool) -> Room {
  var room = Room.new()
  for n in 0..agent_count {
    skills = reserved_skills(layout, n)
    room.set_agent(Agent { id: "agent{n}", skills: Set.of(skills + ["common"]), capacity: 3 })
    if has_many_reserves { room.set_reserve(skills, 1) }
  }

  if not has_many_reserves { room.set_reserve(["common"], agent_count) }
  for n in 0..4 * agent_count { room.add_request(Request { id: "request{n}" }, now) }
  room
}

fn time_of(room: Room, work: fn(Room) -> Bool) -> Duration {
  began = Clock.monotonic()
  if not work(room) { panic("the room gave the wrong answer") }
  Clock.monotonic() - began
}

// This takes the best of a few runs, so that a pause of the machine doesn't count. The rooms take
// turns, so that a busy spell slows both.
fn keeps_pace(label: Str, one: Room, many: Room, work: fn(Room) -> Bool) -> Bool {
  var with_one = 1h, with_many = 1h
  for _ in 0..5 {
    with_one = min(with_one, time_of(one, work))
    with_many = min(with_many, time_of(many, work))
  }

  Console.print("{label}: {with_one} with one reserve, and {with_many} with {agent_count}")
  with_many <= with_one * allowed_ratio
}

fn count_assigned(take room: Room) -> Int { room.assign(now).size }

fn all_keep_pace(layout: Layout) -> Bool {
  Console.print("{layout}")
  var one = reserved_room(layout, false), many = reserved_room(layout, true)
  can_fill = keeps_pace("filling", one, many, room => count_assigned(room) == 2 * agent_count)

  // From here on, every agent has a free place that a reserve keeps from every request.
  _ = one.assign(now)
  _ = many.assign(now)
  verdicts = [
    can_fill,
    keeps_pace("assigning nothing", one, many, room => count_assigned(room) == 0),
    keeps_pace("finding the deadline", one, many, room => room.next_deadline(now) is none),
    keeps_pace("explaining", one, many, room => {
      room.waiting()[..100].all(id => room.explain(id, now) is some(:held_up(_)))
    }),
  ]

  not verdicts.has(false)
}

fn main() -> u8 {
  if Layout.all.map(layout => all_keep_pace(layout)).has(false) { 1 } else { 0 }
}
