# waitingroom
A Stet package that matches waiting requests to free agents by skill, for a help desk or a pool of specialized machines. The longest waiting request that can be served goes to the least versatile agent that suits it, trying first those who haven't passed on it. Requests give up preferred skills as they wait, agents rest between requests and can turn one down or transfer it to a colleague, scarce skills can have reserves, and the room says why any request is still waiting.

Add it to your project with `stet add PATH_TO_THIS_FOLDER desk/waitingroom`.

```stet
import desk/waitingroom { Agent, Preference, Request, Room }

fn main() {
  var room = Room.new()
  room.set_agent(Agent { id: "Ann", skills: Set.of(["billing"]), capacity: 2, rest: 20s })
  room.set_agent(Agent { id: "Bo", skills: Set.of(["billing", "French"]) })
  room.set_reserve(["French"], 1)

  now = Clock.now()
  refund = Request {
    id: "refund",
    required: ["billing"],
    preferred: [Preference { skill: "senior", drop_after: 45s }],
    overflow_after: 2m,
  }

  room.add_request(refund, now)
  room.add_request(Request { id: "invoice", required: ["billing"], overflow_after: 2m }, now)

  // This prints "invoice goes to Ann".
  for made in room.assign(now) { Console.print("{made.request} goes to {made.agent}") }

  // This says that both agents lack senior, and that Bo is reserved for French.
  if room.explain("refund", now) is some(reason) { Console.print("{reason}") }

  _ = room.finish("invoice", "Ann", now + 30s)
}
```

A `Room` is a plain value in memory, which reads no clock and does nothing by itself. **Call `assign` after each change, and again at `next_deadline`.** demo/main.stet follows a help desk through a few minutes. To use one room from several tasks, keep it in a shared value.

| Call | What it does |
|-|-|
| `set_agent(agent)` | Adds an agent, or updates its skills, capacity, rest period, answer time and miss limit. |
| `pause(agent_id)`, `resume(agent_id)` | Stops and starts giving an agent new requests. Resuming also clears its misses. |
| `remove_agent(agent_id)` | Removes an agent. Its requests go back to their old places in line, and their ids are returned. |
| `set_reserve(skills, places)` | Keeps that many places free among the agents who have all of the skills, which may be in any order. Setting it again replaces the number, and zero removes the reserve. |
| `add_request(request, since)` | Adds a request that has been waiting since the given time. |
| `assign(now)` | Gives out every request that can be served, and returns who got which. |
| `accept(request_id, agent_id, now)` | Accepts an offer that hasn't lapsed, if the agent still has the required skills. Accepting again changes nothing. |
| `decline(request_id, agent_id, now)` | Puts an offer that hasn't lapsed, or an accepted request, back in its old place in line. |
| `transfer(request_id, agent_id, colleague_id, now)` | Moves a request that the agent has accepted straight to a colleague. |
| `take_back(now)` | Puts every lapsed offer back in line, and returns each request with the agent who missed it. |
| `finish(request_id, agent_id, now)` | Removes a request that the agent has finished, and starts the agent's rest. It's refused unless that agent is carrying the request, and has accepted it. |
| `cancel(request_id)` | Removes a request, whether it's waiting or with an agent. |
| `explain(request_id, now)` | Says why a request is waiting, as an `Explanation` that you can print or match on. |
| `next_deadline(now)` | Returns when to assign next: `now` if a request can be served already or an offer has lapsed, or else when a rest, an offer, a preference's wait, an overflow time or a retry wait next ends. |
| `waiting()`, `carried_by(agent_id)` | List requests' ids, longest waiting first. |
| `ticket(request_id)`, `seat(agent_id)` | Return the state of a request or an agent. |

A change that names a wrong or repeated id fails with a `Refusal`. A negative wait or capacity, an answer time or a miss limit of zero or less, or a reserve with no skills, is the caller's bug, and its type stops it with a compile error or a panic.

## When an agent suits a request
- It has every required skill, and every preferred skill whose `drop_after` hasn't passed.
- It carries fewer requests than its capacity, and is neither resting nor paused.
- Taking one of its places would break no reserve. A request may use a reserve if it requires or prefers any of its skills, even once that preference is dropped. It may break any reserve once it has waited for its `overflow_after`, and without one it never does.
- It hasn't passed on the request within the request's `retry_after`.

NOTES.md says how ties are settled, and has the other rules.

## Offers
Real agents step away, or can't help. Give one an `answer_within`, and each request that's assigned to it is an offer, which it has to `accept` before it can finish. **Once any agent has an answer time, call `take_back` before each `assign`.** A lapsed offer keeps its place until then, and `next_deadline` stays at now.

```stet fragment
room.set_agent(Agent { id: "Cy", skills: Set.of(["tech"]), answer_within: 20s, miss_limit: 3 })
room.add_request(Request { id: "outage", required: ["tech"], retry_after: 30s }, Clock.now())

// Do this after each change, such as an accept or a decline, and whenever the timer fires.
now = Clock.now()
for lapsed in room.take_back(now) { stop_ringing(lapsed.agent, lapsed.request) }
for made in room.assign(now) { ring(made.agent, made.request) }
set_timer(room.next_deadline(now))
```

- An offer takes a place like any other request. Its ticket's `lapses_at` says when it lapses, and is none once it's accepted.
- If the agent has since lost a required skill, its accept is refused with `:cannot_take`, as in "agent Ann can't take request r1: Ann lacks French", and the offer stands.
- An agent *passes* on a request when it declines it, or when its offer is taken back. The request returns to its old place in line, and is kept from that agent for its `retry_after`, which is 60 s unless given.
- Even after that, a suitable agent who has never passed on the request comes first, however versatile. If all have passed, it goes to the one whose latest retry wait ended first.
- Each offer taken back is also a *miss*, which the seat's `misses` counts, unless its agent has accepted an offer or declined since that one was made. A miss that leaves the count at or above the agent's `miss_limit` pauses it until you `resume` it. Accepting an offer, declining or being resumed sets the count to zero.

## Transfers
An agent who has accepted a request can hand it to a colleague of its choice, such as the one who dealt with that customer yesterday.

```stet fragment
room.transfer("refund", "Ann", "Bo", now) catch refusal { Console.print("{refusal}") }
```

- The request goes straight to the colleague, even if a less versatile agent is free or other requests have waited longer. It keeps its starting time, and its old place should it return to the line.
- The colleague needs the required skills, each preferred skill whose wait isn't over, and a free place. One who is resting or paused has none.
- **Retry waits and reserves still hold.** The colleague mustn't be in a retry wait for the request, and the transfer mustn't break a reserve that the request may not use. It breaks one if it leaves it short and with fewer free places than before, counting the place that the first agent gets back.
- If the colleague has an answer time, the request becomes an offer, which lapses that long after the transfer. Otherwise it's accepted at once. Either way, the colleague counts as just given a request when ties are settled. `assign` won't list it, so tell the colleague yourself.
- The first agent's place is freed at once, so call `assign` afterward. No rest starts, and a transfer is neither a pass nor a miss.

A transfer is first refused as that agent's `finish` would be, and next for an unknown colleague. Any other that can't be made is refused with `:cannot_take(request_id, colleague_id, hindrance)`, which reads like "agent Bo can't take request refund: Bo is reserved for French". You can match on the `Hindrance`:

| Hindrance | When | Its words |
|-|-|-|
| `:same_agent` | The transfer is to oneself. | None are added. |
| `:lacks_required(skills)` | The colleague lacks these required skills. Nothing else is listed. | "Cy lacks tech and billing" |
| `:held_up(obstacles)` | Anything else. These are an explanation's obstacles, but with only the reserves that the transfer would break. | "Di is paused and is full" |

## One agent with two scarce skills
If your only French speaker is also your only German speaker, let the two skills share a reserve:

```stet fragment
room.set_agent(Agent { id: "Ann", skills: Set.of(["billing", "French", "German"]) })
room.set_reserve(["French", "German"], 1)
```

Ann's place now goes to a caller in either language, and a billing request is told that "Ann is reserved for French or German". An agent who has only one of the languages is neither counted nor held back.

**Don't give each language a reserve of its own.** Reserves with different sets of skills are separate, even where they overlap, and a request has to get past each. The German reserve would keep French callers from Ann, and the French one German callers, so she would sit idle while both wait, for good if they have no `overflow_after`. Wherever reserves do overlap, give requests one.

## What's proved
Skills, free places and reserves are judged at the moment that a request is assigned or transferred, and required skills again when an offer is accepted. A later update can leave an agent carrying more than its capacity, or a request whose skills it has lost. A rest, a pause, or updating or removing an agent can leave a reserve short.

**Assigning.** Each assignment that `assign` returns is judged in the room as the earlier ones left it.
- The agent [suits the request](#when-an-agent-suits-a-request). So no required skill is missing, nobody is overloaded, no preference is dropped early, no reserve is broken early, and no request goes back to an agent before its retry wait is over.
- It's an offer just if the agent has an answer time, and lapses that long after now.
- The agent has never passed on the request, unless every suitable agent has. In that case, no suitable agent's latest retry wait for it ended earlier.
- Of the suitable agents who are alike in that, none has fewer skills than the one chosen.
- No request ahead of it in line could have been served then. The line is ordered by waiting time, and then by the order of adding.
- After `assign`, no waiting request has a suitable agent. Its result lists just the requests that it gave out, once each, with their agents.

**Transferring.**
- `transfer` succeeds just when the named agent is carrying the request and has accepted it, and the colleague is another agent in the room who has the skills and a free place, is in no retry wait for it, and can take it without breaking a reserve, as above.
- The colleague alone then carries it, and isn't overloaded. It's an offer just if the colleague has an answer time, and lapses that long after now.
- No other request changes, and no third agent. The first agent carries one request fewer, and is otherwise as it was.
- Each reserve keeps all its places, or loses none if it was already short, unless the request may use that reserve or is past its overflow time.
- The `Hindrance` in a refusal is true. Unless the transfer is to oneself, it lists each required skill that the colleague lacks or, if there's none, each obstacle, once. It names just the reserves that the transfer would break.

**Waiting.** The group of agents that suit a request only widens as time passes, while the room isn't changed.

**Reserves.** No two reserves have the same set of skills. A kept place can serve any of the callers that it's kept for: a free agent who has all of a reserve's skills suits every request that asks only for one or more of them. The exceptions are a retry wait, and a reserve that shares an agent with another reserve.

**What can change.** These are claimed of every method of `Room`, including any that's added later.
- Only `set_reserve` changes a reserve. Only `set_agent` adds or updates an agent, and only `remove_agent` takes one out.
- Only `add_request` puts a request in the room, and only finishing or canceling takes one out. Nothing changes its skills, waits or starting time.
- Only assigning or a transfer gives a request to an agent, only a transfer moves it from one to another, and only declining, taking back or removing the agent puts it back in line. An agent's load is the number of requests that it carries.
- Only `finish` starts a rest, and only `pause` or `take_back` starts a pause. While an agent is in the room, nothing cuts its rest short, and only `resume` ends its pause.
- Only assigning or a transfer makes an offer, and nothing moves its lapse. Only `accept` makes it an accepted request.
- No agent accepts a request, or is given one that needs no answer, while it lacks a required skill.
- Only `decline` and `take_back` start a retry wait, and nothing cuts one short while the request is in the room. A new request has none.
- Only `take_back`, `accept`, `decline` and `resume` change an agent's count of misses. A new agent has none.

**Each call.**
- A refused call changes nothing, and its `Refusal` gives the reason and the ids that it's about. A call is refused just when:
  - it needs a request or an agent that isn't in the room, or `add_request` repeats the id of a request that is. `set_agent` with a repeated id is an update.
  - `finish`, `accept`, `decline` or `transfer` names a request that is still waiting, or is with another agent.
  - `finish` or `transfer` names an offer, or `accept` or `decline` names one that has lapsed.
  - `accept` names an offer whose agent lacks required skills. The refusal lists just those, once each.
  - a transfer's colleague can't take the request.
- `set_reserve`, `set_agent`, `remove_agent`, `pause` and `resume` do as they're asked, and leave every other reserve and agent alone.
- `finish` succeeds just when the named agent is carrying the request and has accepted it, and leaves every other agent and request alone. The agent's rest ends after exactly its rest period, unless one that ends later is under way.
- `accept` and `decline` succeed just when the named agent is carrying the request and it isn't a lapsed offer, except that accepting an offer also needs the required skills. They leave every other agent and request alone. Accepting what's already accepted changes nothing. Otherwise they set the agent's misses to zero.
- `take_back` returns just the lapsed offers, once each and in the order of the line, with their agents. It leaves none behind, and touches no other request. Each adds one to its agent's misses, unless that agent has accepted an offer or declined in a later call than the one that made the offer. It pauses an agent just if a miss leaves the count at or above the limit.
- A request that's declined or taken back is in its old place in line. That agent's retry wait counts from then, unless one that ends later is under way, and no other agent's changes.
- `remove_agent` returns just the requests that the agent was carrying, once each and in the order of the line. `waiting` and `carried_by` are as exact, and `seat` and `ticket` return just what the room holds for that id.
- `next_deadline` is now if an agent suits a waiting request, or an offer has lapsed. Otherwise it's the first time after now at which a rest, an offer or a waiting request's wait ends, including a retry wait, and is none if there's no such time. Unless the room is changed, no waiting request can be served and no offer lapses from now until then.

**Explaining.** Every waiting request has one of four explanations.
- It's `ready` exactly when an agent suits the request. A request that has waited longer may still get that place first.
- It's `no_agents` just if the room has no agents and the request requires nothing.
- It's `nobody_qualifies` if the request requires something, and no agent has all the required skills. This lists just those that nobody has at all, once each.
- Otherwise it's `held_up`. This lists each agent who has the required skills, in order of id, with each of that agent's obstacles once and no false one.
- Each reserve in the way is one obstacle, with its skills sorted and not repeated. It's only listed for an agent who has a free place, so it can appear when a rest ends.

rules.stet defines the terms that these claims use. The claims take the caller's times as given, and can't show that the caller runs `take_back` and `assign` when it should.

## What's only tested
- Which agent is chosen when passes and versatility leave a tie, and that a transfer's colleague counts as just given a request.
- The order of one agent's obstacles and of the missing skills.
- The wording of messages, and that a retry wait is 60 s unless given.

Besides the example tests, rooms are compared with a slow model over generated days of events. After each event that covers every agent, request and explanation, and the next deadline.

That the room's counts of turns, loads and misses never grow too large for their types is checked at run time.

## Speed
Adding, accepting, declining, finishing and canceling take constant time on average. `transfer` looks over the agents and the reserves, as one assignment does. `take_back` goes through every request, and sorts the lapsed ones. `assign` sorts the line, looks over the agents a few times for each assignment, and at worst tries each waiting request with each free agent. A request that every agent has passed on takes several times as long to place, since none can be skipped. `next_deadline` goes through every request and each waiting one's passes, and has the same worst case. So with a long line, make a batch of changes before calling them. With many reserves, each only looks at the free agents who have its rarest skill, and test/many_reserves.stet checks that they add little. They cost most when there are very many shared ones, all made of common skills. bench/main.stet measured these times, with 1,000 agents, 20 skills and 100,000 waiting requests:

| Call | Time |
|-|-:|
| `assign`, after one request is finished | 30 ms |
| `assign`, filling 3,000 places | 0.2 s |
| The same, with a reserve for each of the 190 pairs of skills | 0.5 s |
| The same, with a reserve for each of the 1,140 sets of three | 7 s |
| `assign`, when a reserve keeps every agent from every request | 4 s |
| `assign`, giving out all 100,000 requests at once | 4 s |
| `take_back`, of none of 100,000 offers | 1 ms |
| `take_back`, of all of them | 25 ms |
| `transfer` | 0.002 ms |
| The same, with a reserve for each of the 1,140 sets of three | 2 ms |
| `next_deadline`, with every agent full | 12 ms |
| `explain` | 0.04 ms |
