// A few minutes at a help desk that keeps one place free for callers who need French.
import waitingroom { Agent, Preference, Request, Room }

const opening = Moment.from_seconds(1_799_312_400)  // 2027-01-07, 09:00 UTC

// A real program calls this after each event, and sets a timer for the next deadline.
fn dispatch(edit room: Room, now: Moment) {
  Console.print("After {now - opening}:")
  for made in room.assign(now) { Console.print("  {made.request} goes to {made.agent}") }
  for id in room.waiting() {
    if room.explain(id, now) is some(reason) { Console.print("  {id} waits: {reason}") }
  }
}

fn main() {
  var room = Room.new()
  room.set_agent(Agent { id: "Ann", skills: Set.of(["billing"]), rest: 20s })
  room.set_agent(Agent { id: "Bo", skills: Set.of(["billing", "French"]) })
  room.set_reserve(["French"], 1)

  room.add_request(Request { id: "refund", required: ["billing"] }, opening)
  room.add_request(Request { id: "invoice", required: ["billing"] }, opening)
  preferred: List<Preference> = [Preference { skill: "senior", drop_after: 45s }]
  dispute = Request { id: "dispute", required: ["billing"], preferred, overflow_after: 2m }
  room.add_request(dispute, opening)
  dispatch(edit room, opening)

  // Bo was kept free for this caller.
  var now = opening + 10s
  room.add_request(Request { id: "facture", required: ["billing", "French"] }, now)
  dispatch(edit room, now)

  now = opening + 40s
  _ = room.finish("refund", "Ann", now)
  _ = room.finish("facture", "Bo", now)
  dispatch(edit room, now)

  while room.next_deadline(now) is some(deadline) {
    now = deadline
    dispatch(edit room, now)
  }
}
