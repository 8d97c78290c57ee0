# Notes

## Open questions about the spec
- **Who may use a reserve?** We let in any request that lists the skill, as required or as preferred, even after the preference has been dropped. Otherwise waiting longer could shrink the group of agents that a request may go to. The cost is that a request that only prefers the skill can take the last reserved place.
- **What if one agent holds up two reserves?** A request for one of the skills would break the other's reserve, so we follow the spec and make it wait for its overflow time. If it has none, it can wait for good beside an idle agent. Give requests an overflow time wherever reserves overlap.
- **Whose overflow time is it?** We read it as the request's, counted from when it began to wait, and not the reserve's.
- **What is a rest period?** We read it as a time after each finished request in which the agent gets nothing new, even if it has other places free. Breaks and shifts are the caller's to signal, by pausing the agent.

## Rules that must always hold
1. A request never goes to an agent who lacks a skill that it requires.
2. A request never goes to an agent who has no room, is resting or is paused.
3. A preferred skill is given up only after its stated wait.
4. A reserve is broken only by a request that is past its overflow time.
5. Nobody is served ahead of a request that has waited longer and could be served, and each request goes to the least versatile agent that suits it.
6. No request is lost, given to two agents at once, or left waiting while an agent suits it.
7. The reason given for a wait is true, and leaves out no obstacle.
8. Reserves, agents and requests stay as the caller gave them, until it changes or removes them.
9. An agent only rests after it has finished a request, and is only paused when the caller pauses it.
10. Removing an agent tells the caller exactly which requests were taken back.
11. A caller who waits until the next deadline misses no chance to serve a request, even if the clock has moved since it last assigned.

## Other rules
- An agent's versatility is its number of different skills. Among equally versatile agents, a request goes to the one that meets most of its preferences (even dropped ones), then to the one that carries the fewest requests, and then to the one that has gone longest without being given one.
- Requests that began to wait at the same moment are served in the order that they were added.
- Ids and skills are compared exactly, so "French" isn't "french". An id can be used again once its request has left.
- An agent whose skills or capacity are changed keeps what it's carrying. It gets nothing new until its load is below its capacity.
- A wait is over at the very moment that it ends, so a preference with a wait of zero never holds a request up.
- A skill that is both required and preferred is required. One that is preferred twice is kept for the longer wait. A skill that is listed twice counts once, in a tie and in an explanation.
- Canceling a request that is with an agent frees its place and starts no rest. Updating or resuming an agent doesn't end a rest, and updating one doesn't end a pause.
- The room takes each call's time as given. If the clock is set back, waits and rests last that much longer.
- A reserve counts free places and not agents. The places of an agent who is resting or paused don't count, and a reserve that is already short takes no request back.
- A request that is past its overflow time goes to the least versatile agent, even if that breaks a reserve and a more versatile agent is free.
- An agent that is removed and added again starts afresh, with no rest or pause.
- An explanation only names reserves for an agent who has a free place.
