// A few minutes at a help desk that keeps one place free for callers who need French, and whose
// technicians have to answer a ringing phone.
import waitingroom { Agent, Preference, Request, Room }

const opening = Moment.from_seconds(1_799_312_400)  // 2027-01-07, 09:00 UTC

// A real program calls this after each event, and sets a timer for the next deadline.
fn dispatch(edit room: Room, now: Moment) {
  Console.print("After {now - opening}:")
  for lapsed in room.take_back(now) {
    Console.print("  {lapsed.request} stops ringing for {lapsed.agent}")
  }

  for made in room.assign(now) {
    is_offer = room.ticket(made.request)?.lapses_at is not none
    Console.print("  {made.request} {if is_offer { "rings for" } else { "goes to" }} {made.agent}")
  }

  for id in room.waiting() {
    if room.explain(id, now) is some(reason) { Console.print("  {id} waits: {reason}") }
  }
}

// Stands in for that timer, from one event until the next.
fn pass_time(edit room: Room, start: Moment, end: Moment) {
  var now = start
  while room.next_deadline(now) is some(deadline) and deadline < end {
    now = deadline
    dispatch(edit room, now)
  }
}

// Cy has walked away, and Di can't help at first.
fn report_outage(edit room: Room, start: Moment) {
  for id in ["Cy", "Di"] {
    room.set_agent(Agent { id, skills: Set.of(["tech"]), answer_within: 20s, miss_limit: 1 })
  }

  room.add_request(Request { id: "outage", required: ["tech"], retry_after: 30s }, start)
  dispatch(edit room, start)

  declined = start + 25s
  pass_time(edit room, start, declined)
  room.decline("outage", "Di", declined)
  dispatch(edit room, declined)

  accepted = start + 1m
  pass_time(edit room, declined, accepted)
  room.accept("outage", "Di", accepted)
  dispatch(edit room, accepted)
}

fn main() {
  var room = Room.new()
  room.set_agent(Agent { id: "Ann", skills: Set.of(["billing"]), rest: 20s })
  room.set_agent(Agent { id: "Bo", skills: Set.of(["billing", "French"]) })
  room.set_reserve(["French"], 1)

  room.add_request(Request { id: "refund", required: ["billing"] }, opening)
  room.add_request(Request { id: "invoice", required: ["billing"] }, opening)
  preferred: List<Preference> = [Preference { skill: "senior", drop_after: 45s }]
  dispute = Request { id: "dispute", required: ["billing"], preferred, overflow_after: 2m }
  room.add_request(dispute, opening)
  dispatch(edit room, opening)

  // Bo was kept free for this caller.
  var now = opening + 10s
  room.add_request(Request { id: "facture", required: ["billing", "French"] }, now)
  dispatch(edit room, now)

  now = opening + 40s
  _ = room.finish("refund", "Ann", now)
  _ = room.finish("facture", "Bo", now)
  dispatch(edit room, now)

  pass_time(edit room, now, opening + 3m)
  report_outage(edit room, opening + 3m)
}
