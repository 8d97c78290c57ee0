# waitingroom
This Stet package decides which waiting request goes to which agent, at a help desk or in a pool of specialized machines. Requests list the skills that they need, and those that they would give up after waiting. Agents list their skills and how many requests they can carry. The room matches them, keeps places free for scarce skills, and says why any request is still waiting.

## Running a room
Add the package to your project with `stet add PATH_TO_THIS_FOLDER desk/waitingroom`. Then put this in src/main.stet, and start it with `stet run`.

```stet
import desk/waitingroom { Agent, Request, Room }

// Call this after each change, and again at room.next_deadline(now).
fn dispatch(edit room: Room, now: Moment) {
  for lapsed in room.take_back(now) { Console.print("{lapsed.agent} loses {lapsed.request}") }
  for made in room.assign(now) { Console.print("{made.request} goes to {made.agent}") }
  for id in room.waiting() {
    if room.explain(id, now) is some(reason) { Console.print("{id} waits: {reason}") }
  }
}

fn main() {
  var room = Room.new()
  room.set_agent(Agent { id: "Ann", skills: Set.of(["billing"]) })
  room.set_agent(Agent { id: "Bo", skills: Set.of(["billing", "French"]) })
  room.set_reserve(["French"], 1)

  room.add_request(Request { id: "refund", required: ["billing"] }, Clock.now())
  room.add_request(Request { id: "invoice", required: ["billing"] }, Clock.now())
  dispatch(edit room, Clock.now())

  _ = room.finish("refund", "Ann", Clock.now())
  dispatch(edit room, Clock.now())
}
```

It prints this, since Bo is kept free for a caller who needs French:

```text
refund goes to Ann
invoice waits: Ann is full; Bo is reserved for French
invoice goes to Ann
```

A `Room` is a plain value in memory, which reads no clock and does nothing by itself. To use one from several tasks, keep it in a shared value. You can also update, `pause`, `resume` and remove agents, and `cancel` requests. A call that isn't allowed fails with a `Refusal`, which you can print or match on. A negative wait or capacity, an answer time or a miss limit of zero or less, or a reserve with no skills is your bug, and stops with a compile error or a panic.

demo/main.stet follows a help desk through a few minutes, `stet doc waitingroom.stet` describes each call, and NOTES.md has the finer rules.

## How requests are matched
An agent *suits* a request if all of these hold:
- It has every required skill, and every preferred skill whose `drop_after` hasn't passed.
- It carries fewer requests than its `capacity`, and isn't paused or in the `rest` that follows each request that it finishes.
- Taking one of its places would break no reserve.
- It hasn't passed on the request within the request's `retry_after`, which is 60 s unless given.

The longest waiting request that some agent suits goes first. It goes to the suitable agent with the fewest skills, trying first those who have never passed on it.

**A reserve** keeps a number of places free among the agents who have all of its skills. A request may use them if it requires or prefers any of those skills, or once it has waited for its `overflow_after`, if it has one.

**An offer** is what an agent gets if it has an answer time, `answer_within`. It has to `accept` within that time, and the offer holds one of its places until it's answered or `take_back` finds that it has lapsed. An agent *passes* on a request when it calls `decline` or its offer is taken back. The request then returns to its old place in line, and no rest starts. An offer that's taken back is usually also a *miss*, and reaching its `miss_limit` pauses the agent until you resume it.

**A transfer** hands an accepted request straight to a colleague of the agent's choice, who needs the same skills and free place, and is bound by reserves and retry waits too. It's an offer if the colleague has an answer time. `assign` won't list it, so tell the colleague yourself.

## Warnings
- **Give a miss limit to each agent who has an answer time,** or one who has walked away keeps being rung.
- **A room can't be saved,** so rebuilding it after a restart can give out work that's under way.
- **Don't use an id again while a late report of the old request may still come.** The room would take it for a report of the new one.
- **A reserve keeps nobody once no agent has all its skills,** as after an update or a misspelling.
- **A request has to get past every reserve that covers an agent.** If your only French speaker is also your only German speaker, a reserve for each language keeps both kinds of caller from her. Share one with `set_reserve(["French", "German"], 1)`, and wherever reserves overlap, give requests an overflow time.

## What's proved
`stet prove` shows that these hold for every room, and rules.stet states them exactly.
- Each assignment follows the rules above, in the room as the earlier ones left it. So no required skill is missing, nobody is overloaded, no preference is dropped early, no reserve is broken early and nobody jumps the line. Afterward, no waiting request has a suitable agent.
- No request is lost or is with two agents, and only a change that you ask for alters an agent's settings or a reserve.
- An accept, a decline, a finish or a transfer succeeds just when the rules allow it, and changes no other request. A refused call gives the right reason, and changes nothing.
- Taking back returns just the lapsed offers, and removing an agent returns just the requests that it carried.
- Only finishing starts a rest, and nothing cuts it short while the agent is in the room. An agent is paused only by you, or by a miss that leaves it at or above its limit.
- The reason given for a wait is true, and leaves out no obstacle. A reserve only counts as one for an agent who has a free place.
- If you change nothing, no request can be served and no offer lapses before `next_deadline`.

Skills, free places and reserves are judged when a request is assigned or transferred, and required skills again when an offer is accepted. A later update can leave an agent over its capacity or without a request's skills, and a rest, a pause or an update can leave a reserve short. The proofs take your times as given, and can't show that you call `take_back` and `assign` when you should.

## What's only tested
Tests alone cover which agent is chosen when passes and versatility leave a tie, the order of an agent's obstacles and of missing skills, the wording of messages, and default values such as the 60 s. Besides the examples, `stet test` compares rooms with a slow model over generated days of events. That the room's counts never overflow is checked at run time.

## Speed
Adding, accepting, declining, finishing and canceling take constant time on average. `assign` and `next_deadline` go through the whole line, so with a long one, make a batch of changes before you call them. `assign` also looks over every agent for each assignment, so filling a pool of tens of thousands can take a minute or more.

With 1,000 agents and 100,000 waiting requests, bench/main.stet measures about 30 ms to assign after one finish, and 3 s to give out every request at once. Its slowest case has 1,140 overlapping reserves, and takes about 5 s to fill 3,000 places.
