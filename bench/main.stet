// Times a large room: 1,000 agents with 20 skills between them, and 100,000 waiting requests.
import random
import waitingroom { Agent, AnswerTime, Preference, Request, Room }

const agent_count = 1000
const request_count = 100_000
const start = Moment.epoch()

fn draw_skill(edit rng: random.Rng) -> Text { "skill{rng.below(20)}" }

fn crowded_room(capacity: Size, preference_wait: Int, answer_within: AnswerTime? = none) -> Room {
  var room = Room.new(), rng = random.new(1)
  for n in 0..agent_count {
    skills = Set.of(List.filled_by(1 + rng.below(5), _ => draw_skill(edit rng)))
    room.set_agent(Agent { id: "agent{n}", skills, capacity, answer_within })
  }

  for n in 0..3 { room.set_reserve(["skill{n}"], 10) }
  for n in 0..request_count {
    preferred = Preference { skill: "senior", drop_after: preference_wait * 1s }
    request = Request { id: "request{n}", required: [draw_skill(edit rng)], preferred: [preferred] }
    room.add_request(request, start)
  }

  room
}

// Every choice of that many skills.
fn combinations(width: Int) -> List<List<Text>> {
  var found: List<List<Text>> = [[]]
  for n in 0..20 {
    found += found.filter(skills => skills.size < width).map(skills => skills + ["skill{n}"])
  }

  found.filter(skills => skills.size == width)
}

fn timed(label: Str, work: fn() -> Int) {
  began = Clock.monotonic()
  count = work()
  Console.print("{label}: {count} in {(Clock.monotonic() - began).ms()} ms")
}

// Moves the first thousand requests to one new colleague, while every agent has free places.
fn time_transfers(label: Str, take room: Room) {
  skills = Set.of(List.filled_by(20, n => "skill{n}"))
  room.set_agent(Agent { id: "colleague", skills, capacity: request_count })
  timed(label, () => {
    for n in 0..1000 {
      carrier: Text = room.ticket("request{n}")?.agent else panic("every request was served")
      room.transfer("request{n}", carrier, "colleague", start) catch _ { panic("it has room") }
    }

    1000
  })
}

fn main() {
  var room = crowded_room(3, 0)
  timed("assigned to fill every agent", () => room.assign(start).size)
  timed("assigned with every agent full", () => room.assign(start).size)
  carrier: Text = room.ticket("request0")?.agent else panic("the first request was served")
  _ = room.finish("request0", carrier, start)
  timed("assigned after one finish", () => room.assign(start).size)
  timed("deadlines found", () => if room.next_deadline(start) is none { 0 } else { 1 })
  timed("explained", () => room.waiting().count(id => room.explain(id, start) is not none))

  room = crowded_room(3, 60)
  timed("assigned when no free agent has the skills", () => room.assign(start).size)

  // This is the worst case, since each request has to be tried with each agent.
  room = crowded_room(3, 0)
  room.set_reserve(["anything"], request_count)
  for n in 0..agent_count {
    skills = Set.of(List.filled_by(20, i => "skill{i}") + ["anything"])
    room.set_agent(Agent { id: "agent{n}", skills })
  }

  timed("assigned when a reserve holds every agent", () => room.assign(start).size)

  // Nobody has a rare skill here, so each reserve has many agents to look at.
  for width in 2..=3 {
    room = crowded_room(3, 0)
    for skills in combinations(width) { room.set_reserve(skills, 1) }
    timed("assigned with a reserve for every {width} skills", () => room.assign(start).size)
  }

  room = crowded_room(1000, 0)
  timed("assigned to empty the line", () => room.assign(start).size)
  time_transfers("transferred", room)
  for skills in combinations(3) { room.set_reserve(skills, 1) }
  time_transfers("transferred with a reserve for every 3 skills", room)

  room = crowded_room(1000, 0, answer_within: 20s)
  timed("offered to empty the line", () => room.assign(start).size)
  timed("taken back before any has lapsed", () => room.take_back(start).size)
  timed("taken back when all have lapsed", () => room.take_back(start + 20s).size)
  timed("offered again, to other agents", () => room.assign(start + 20s).size)
}
