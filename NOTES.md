# Notes

## Open questions about the spec
None.

## Rules that must always hold
The sections of rules.stet use these numbers.

1. A request never goes to an agent who lacks a skill that it requires, and no agent accepts an offer while it lacks one.
2. A preferred skill is given up only after its stated wait.
3. A request never goes back to an agent who passed on it until that retry wait is over.
4. A request never goes to an agent who has no room, is resting or is paused.
5. A reserve, shared or not, is broken only by a request that is past its overflow time.
6. Assigning serves nobody ahead of a request that has waited longer and could be served. Of the agents who suit a request, it never chooses one who has passed on it over one who hasn't, and where passes don't decide, it chooses the least versatile. A transfer is the agent's choice, and isn't bound by this rule.
7. No request is lost, given to two agents at once, or left waiting while an agent suits it. After a transfer the colleague alone carries the request, and no other request has changed.
8. Only the agent who is carrying a request can report on it, which is to accept, decline, finish or transfer it. An offer can only be accepted or declined, and only before it lapses. A refused call changes nothing.
9. Removing an agent and taking back offers tell the caller exactly which requests went back in line. Taking back touches no request that's accepted or hasn't lapsed.
10. An agent only rests after it has finished a request, and is only paused by the caller, or by a miss that leaves its count at or above its miss limit.
11. The reason given for a wait or a refused transfer is true, and leaves out no obstacle, though a colleague who lacks required skills is refused for all of those and nothing else. A reserve is only an obstacle for an agent who has a free place.
12. A caller who waits until the next deadline misses no chance to serve a request or to take back an offer, even if the clock has moved since it last assigned.
13. Reserves, agents and requests stay as the caller gave them, until it changes or removes them.

## Other rules
These are the ones that neither SPEC.md nor README.md gives.

### Who may take a request
- Ids and skills are compared exactly, so "French" isn't "french". Adding a request is refused while another with its id is in the room.
- A skill that is both required and preferred is required, and one that is preferred twice is kept for the longer wait. A skill that is listed twice counts once.
- A request's waits count from its starting time, including any time with an agent. Each is over at the very moment that it ends, and none is over before the starting time, though a request that needs none to end can be served then.
- An agent who is updated keeps what it's carrying, its rest, its pause and its misses. One who is removed and added again starts afresh, except that its passes still count.

### Reserves
- A reserve counts free places and not agents, so a resting or paused agent adds none. One that is already short takes no request back.
- A reserve is known by its set of skills, in any order and with any repeats. Setting it again replaces its number of places, and zero removes it.
- A request may use a reserve for a skill that it prefers, even once the preference is dropped. An overflowing request takes the best agent, even if another would spare a reserve.

### Assigning
- Requests that began to wait at the same moment are served in the order that they were added. One whose agent is removed returns to its old place in line.
- If every suitable agent has passed on a request, the one whose latest retry wait ended first gets it.
- Among equally versatile agents, a request goes to the one that meets most of its preferences (even dropped ones), then to the one that carries the fewest requests, and then to the one that has gone longest without being given one, by assigning or a transfer. For a new agent, that counts from its joining.

### Reports
- A report is refused for the first of these that applies:
  1. The request is unknown, is still waiting, or is with another agent. It makes no difference whether the named agent is in the room.
  2. A finish or a transfer names an offer, lapsed or not, or an accept or a decline names one that has lapsed.
  3. An accept names an offer whose agent lacks required skills, and the offer then stands. Nothing else is judged again.
  4. A transfer's colleague is unknown, or can't take the request.
- Accepting what's already accepted succeeds and changes nothing, even if the agent has lost a required skill. An agent may decline a request that it has accepted.

### Transfers
- An agent can transfer a request even if it's resting or paused, or has lost the skills, but never to itself. It gets its place back at once, and nothing else happens to it.
- A transfer breaks a reserve only if it leaves it short, and with fewer free places than before. The place that the first agent gets back counts, unless that agent is resting, paused or still full.
- If the colleague passes on the request, it returns to its old place in line, and not to the first agent.

### Passes, misses and rests
- An offer lapses at the very moment that its answer time has passed. A pause, a rest or an update leaves it standing, with the same lapse.
- A retry wait counts from the decline or the taking back. Each agent who has passed has its own, which holds even past the overflow time, is never cut short by a second pass, and is forgotten when the request leaves.
- Taking back an offer is always a pass. It's no miss if its agent has accepted an offer or declined since that one was made, by the order of the calls and not their times. Nothing else excuses it: not a refused call, accepting again, finishing, transferring or being resumed.
- Only accepting an offer, declining or being resumed (even when not paused) sets the count of misses to zero, and only resuming ends a pause. Lowering a miss limit pauses nobody until their next miss.
- Canceling a request or removing its agent ends an offer, even a lapsed one, and is neither a pass nor a miss.
- A rest covers all of an agent's places, even reserved ones, and nothing cuts it short.

### Reasons
- If no agent has all the required skills, a request is told those that nobody has at all. In an empty room, one that requires nothing is told "there are no agents".
- Otherwise, unless an agent suits it, it's told about each agent who has them, in order of id. An agent's obstacles come in this order: paused, full, resting, missing preferences, reserves, and a pass.
- Each reserve is one obstacle, with its skills sorted as ids are, as in "reserved for French or German". Those with fewer skills come first, and the order of the agent's skills settles the rest.
- A refused transfer gives the colleague's obstacles in the same way, but with only the reserves that it would break, and one to oneself gives no reason. A refused transfer or accept lists missing required skills in the request's order, joined by "and".

### Deadlines
- The next deadline is now if a request can be served or an offer has lapsed. Otherwise it's the next end of a rest, an offer or any wait of a waiting request, even one that changes nothing, such as the retry wait of an agent who has left, or the shorter wait of a skill that's preferred twice.
- The room takes each call's time as given. If the clock is set back, waits, rests and offers last that much longer.
- A wait or a rest that would end after the last Moment, in the year 20237, is shown as ending then. An offer that would lapse after it lapses then.
