# Notes

## Open questions about the spec
None.

## Rules that must always hold
1. A request never goes to an agent who lacks a skill that it requires.
2. A request never goes to an agent who has no room, is resting or is paused.
3. A preferred skill is given up only after its stated wait.
4. A reserve, shared or not, is broken only by a request that is past its overflow time.
5. Assigning serves nobody ahead of a request that has waited longer and could be served, and gives each request to the least versatile agent that suits it, except that passes are compared first. A transfer is the agent's choice, and is bound by neither.
6. No request is lost, given to two agents at once, or left waiting while an agent suits it.
7. The reason given for a wait is true, and leaves out no obstacle. A reserve is only an obstacle for an agent who has a free place.
8. Reserves, agents and requests stay as the caller gave them, until it changes or removes them.
9. An agent only rests after it has finished a request, and is only paused by the caller, or by a miss that leaves its count at or above its miss limit.
10. Removing an agent tells the caller exactly which requests went back in line, and so does taking back lapsed offers.
11. A caller who waits until the next deadline misses no chance to serve a request or to take back an offer, even if the clock has moved since it last assigned.
12. Only the agent who is carrying a request can finish it or decline it, and it can't finish an offer that it hasn't accepted. A refused report changes nothing.
13. A request never goes back to an agent who passed on it until that retry wait is over.
14. Only its own agent can accept an offer, and only before it lapses. Taking back touches no request that's accepted or hasn't lapsed.
15. Only the agent who is carrying a request, and has accepted it, can transfer it.
16. After a transfer the colleague alone carries the request, and no other request has changed.
17. A refused transfer changes nothing.
18. Assigning never gives a request to an agent who has passed on it, while one who hasn't suits it.
19. No agent accepts an offer while it lacks a skill that the request requires.
20. The reason given for a refused transfer to a colleague is true, and leaves out no missing required skill or, if there's none, no obstacle.

## Other rules
- Among the agents who suit a request, one who has never passed on it comes first. If all have passed, the one whose latest retry wait for it ended first gets it. Versatility and the ties below settle the rest.
- An agent's versatility is its number of different skills. Among equally versatile agents, a request goes to the one that meets most of its preferences (even dropped ones), then to the one that carries the fewest requests, and then to the one that has gone longest without being given one. For a new agent, that counts from its joining.
- Requests that began to wait at the same moment are served in the order that they were added.
- Ids and skills are compared exactly, so "French" isn't "french". An id can be used again once its request has left.
- An agent whose skills or capacity are changed keeps what it's carrying. It gets nothing new until its load is below its capacity.
- A wait is over at the very moment that it ends, so a preference with a wait of zero holds nothing up from the request's starting time on. Before that time no wait is over, though a request that needs none to end can be served.
- A wait or a rest that would end after the last Moment, in the year 20237, is shown as ending then, in explanations and deadlines. An offer that would lapse after it lapses then.
- A skill that is both required and preferred is required. One that is preferred twice is kept for the longer wait. A skill that is listed twice counts once, in a tie and in an explanation.
- A report (a finish, an accept, a decline or a transfer) of a request that is unknown or still waiting is refused for that reason, whichever agent it names. One of a request that is with another agent is refused in the same words whether or not the named agent is in the room.
- Canceling a request that is with an agent frees its place and starts no rest. Updating or resuming an agent doesn't end a rest, and updating one doesn't end a pause.
- The room takes each call's time as given. If the clock is set back, waits, rests and offers last that much longer. A second pass never cuts short the same agent's earlier retry wait.
- A reserve names one skill or several, and keeps its places among the agents who have all of them. It neither counts nor holds back an agent who has only some.
- A request may use a reserve if it requires or prefers any of its skills, even once the preference is dropped. Any other request has to be past its overflow time.
- A reserve is known by its set of skills, in any order and with any repeats. Setting it again replaces its number of places, and zero removes it. One that names no skill is the caller's bug.
- Reserves with different sets of skills are separate, even where they overlap, and a request has to get past each.
- An explanation gives each reserve in the way as one obstacle, with all its skills, sorted as ids are. A shared one reads "reserved for French or German". An agent's reserves with fewer skills come first, and those with equally many follow the order of the agent's skills.
- An overflowing request chooses among agents as any other does, even if that breaks a reserve that another choice would spare.
- The overflow time is the request's. It and the preferences' waits count from the starting time, including time with an agent who then passed on it or was removed.
- A rest follows each finished request, and covers all of an agent's places, even reserved ones.
- A reserve counts free places and not agents. The places of an agent who is resting or paused don't count, and a reserve that is already short takes no request back.
- An agent that is removed and added again starts afresh, with no rest, pause or misses. Its passes and retry waits belong to the requests, so they still count.
- An offer takes a place, and counts as given and carried everywhere, even once it has lapsed, until it's taken back.
- An offer lapses at the very moment that its answer time has passed. Updating the agent doesn't move that moment, and a pause or a rest leaves the offer standing.
- An agent's accept or decline of its own lapsed offer is refused because the offer has lapsed. Its finish or transfer is refused because the offer hasn't been accepted, whether or not it has lapsed.
- An accept is refused for missing required skills only if there's no other reason, and the offer stands. Preferences, capacity, rests, pauses and reserves aren't judged again.
- Accepting what's already accepted succeeds and changes nothing, not even the count of misses, and even if the agent has lost a required skill. An agent may decline a request that it has accepted.
- An agent passes on a request when it declines it, or when its offer is taken back. The request returns to its old place in line, and no rest starts. Canceling a request or removing its agent ends an offer, even a lapsed one, and is neither a pass nor a miss.
- A retry wait counts from the decline or the taking back, and not from the lapse. Each agent who has passed has its own, which holds even past the overflow time, and is forgotten when the request leaves. With a retry wait of zero, a request can go straight back, if no other agent comes first.
- An agent who has passed on a request still suits others, and its free places still count toward reserves.
- With no agents, a request that requires nothing is told "there are no agents", whatever it prefers. One that requires something is told which skills nobody has.
- An explanation gives a pass after the agent's other obstacles, whether or not the agent is free.
- Taking back an offer is a miss, unless its agent has accepted an offer or declined since that offer was made. This goes by the order of the calls, and not by their times. A refused call doesn't count, nor does accepting what's already accepted, finishing, transferring or being resumed. Either way, the offer is reported and is a pass.
- Accepting an offer, declining, or being resumed (even when not paused) sets the count of misses to zero. Nothing else does, not even being given a request that needs no answer.
- Only a miss is compared with the miss limit, so lowering the limit pauses nobody until their next miss. Accepting or declining doesn't end the pause.
- The next deadline counts each retry wait of a waiting request, even if that agent has left the room.
- A transfer is refused first as that agent's finish would be, then for an unknown colleague, and then because the colleague can't take the request. Nobody can transfer to itself, even with a place to spare.
- A transfer to oneself is refused with no reason added, even if the agent is full or has lost the skills. A colleague who lacks required skills is refused for those alone, once each and in the request's order, joined by "and". A refused accept lists them the same way.
- Any other colleague's obstacles are given in an explanation's words and order. The only reserves named are those that the transfer would break, so there are none for a colleague who has no free place.
- An agent's choice of colleague overrides neither a reserve nor a retry wait.
- A transfer breaks a reserve only if it leaves it short, and with fewer free places than before. The place that the first agent gets back counts, unless that agent is resting, paused or still full. So two agents who both have a reserve's skills can usually hand a request over, even while the reserve is short.
- An agent who is resting or paused, or has lost a request's skills, can still transfer it.
- A transfer starts no rest, is neither a pass nor a miss, and changes nobody's count of misses. The colleague counts as just given a request, and the first agent keeps its turn.
- A transfer to a colleague who has an answer time is an offer. If the colleague passes on it, it returns to its old place in line, and not to the first agent.
- An answer time or a miss limit of zero or less, or a negative retry wait, is the caller's bug.
