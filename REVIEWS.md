# Reviews

## 2027-01-07, at 5c76b81 (transfers)
**No bug found.**

### What I tried
All of it ran in a separate program that added the package with `stet add`.
- README.md's first example, the demo and the benchmark. They do what it says, in about its times.
- 600 random days of 500 events, against a new model of the rules, comparing each answer and the exact words of each refusal and explanation. They had up to 16 agents and 9 skills, many ties, overlapping reserves, offers, transfers, non-ASCII names, repeated skills, capacities of 0 and 2^56, waits of 0 and 1 µs, starting times in the future and a clock set back. The only difference was gap 7 below.
- The first and last Moments, the longest waits, a transfer made twice, a transferred offer that lapses, and each value that's called the caller's bug. Each of those values stops the caller.
- Times with more agents, skills and reserves, a million requests added and canceled, and removing 1,000 agents.

### Gaps for the owner to decide
README.md or NOTES.md allows each of these, so none is counted as a bug. I saw each one happen.
1. **A reserve or a retry wait can refuse a transfer, and the agent isn't told why.** This is the open question in NOTES.md. Ann has r1, for billing. Bo is free and has billing and French, and French has a reserve of 1. Her transfer to him is refused with "agent Bo can't take request r1", though he has all that the ticket lists. So is a transfer to an agent who declined r1 a second ago, and it stays refused for 60 s. `explain` can't help, as r1 isn't waiting.
2. **A large pool is slow to fill,** since `assign` looks over every agent for each assignment. Here each agent has up to 4 skills, every agent suits every request, and there are no reserves. Giving one request to each agent took 1 s with 5,000 agents, 23 s with 20,000 and 78 s with 40,000. Giving 100,000 requests to 10,000 agents took 79 s. README.md's 4 s for 100,000 requests and 1,000 agents becomes 15 s if each has about 20 skills. The spec gives no size, but it does mention pools of machines.
3. **A backlog for a combination of skills that nobody has slows every call.** With 1,000 free agents and 100,000 such requests, `assign` and `next_deadline` each took over 1.5 s to find nothing. The caller runs both after each change.
4. **Other work can cost a reserve its place, with no overflow.** Bo has billing and French and a capacity of 2, and French has a reserve of 1. If he misses one billing offer with a miss limit of 1, he's paused, and a French caller waits until he's resumed. The rest after a billing call keeps that caller out too, as the owner has already settled.
5. **Separate reserves can idle an agent for good.** Ann has French and German, each with its own reserve of 1. A caller in each language, with no overflow time, is never served, and there's no next deadline. README.md warns of this, but `set_reserve` doesn't.
6. **An agent can accept an offer that it's no longer fit for.** Ann is offered r1, which requires French. She's then updated to have no French and a capacity of 0, and her accept succeeds.
7. **A skill that's preferred twice gives a needless deadline.** With senior preferred for both 10 s and 45 s, `next_deadline` is 10 s, when nothing changes, and then 45 s. It only costs a wake-up.

## 2027-01-07, at e528809 (where the last review didn't look)
**No bug found.**

### What I tried
All of it ran in a separate program that added the package with `stet add`.
- Rooms with a known answer: up to 150 agents whose skills nest, added in any order, and up to 150 equal agents taking turns.
- 200 rooms of 100 to 300 agents, up to 80 overlapping reserves and 600 requests. The assignments were the same with the reserves reordered and respelled, with other agents and requests added and removed, with the times moved back a century, in a copy of the room, and with the requests added and assigned one at a time.
- 16 tasks sharing a room on the real clock, accepting, declining, transferring and finishing their own and each other's requests. Each of 2,000 was finished once. This and the rooms above also ran in a `stet release` build.
- README.md's three fragments, ids and skills that are empty or hold a line break, waits that aren't whole milliseconds, and changing the room through `seat` or `ticket`, which doesn't compile.
- Two million agents, reserves and requests coming and going, with no growth in memory. The calls that README.md calls constant in time, with 200,000 requests. Times with 0 to 200 reserves, 200,000 passes and 100,000 skills.

### More gaps for the owner to decide
README.md or NOTES.md allows each of these, or promises nothing about it. I saw each one happen.
1. **A caller can ring absent agents for good, while one who could help sits idle.** Four billing agents have an answer time of 20 s and no miss limit, and have walked away. Eve is free, and has billing and tech. r1 has the default retry wait of 60 s, and overflows after 1 m. In a day it was offered 4,320 times, and never to Eve, since the first agent's retry wait ends just as the fourth's offer lapses. With three absent agents, Eve got it after 60 s. With a retry wait of zero, one absent agent is enough. A miss limit would end it, but README.md doesn't say that one is needed.
2. **Working off a long line takes minutes in the README's own loop.** With 50 agents, no reserves, and `take_back`, `assign` and `next_deadline` after each finish, 10,000 requests took 4 s, 20,000 took 18 s and 100,000 took 9 minutes. Finishing 50 between calls cut the last to 7 s. This is the nearest to a bug. I didn't count it, since README.md gives the cost of each call and advises batches, but a batch leaves agents idle until it's full.
3. **A room can't outlive its program.** A caller can't save a `Room` as JSON or as bytes, and no call restores who is carrying a request. When I rebuilt a room from its ticket, with the agents in another order, a request that one agent was carrying went to a second. So a restart can give out work that's already under way.
4. **A shared reserve stops keeping an agent who loses one of its skills.** Ann has billing, French and German, and French and German share a reserve of 1, as README.md advises. Once she's updated to have no German, a billing request takes the only French speaker at once. A reserve with one misspelled skill keeps nobody either, and `set_reserve` doesn't say so.
5. **A late report can finish a later request that has the same id.** Ann has "line1", which is canceled. A new "line1" goes to her at 5 s. Her finish of the old one arrives at 6 s, and removes the new one. This hurts a desk whose ids are phone lines or customers.
6. **An agent who is busy answering can be paused as if it had walked away.** Ann has a capacity of 3 and a miss limit of 2, and is offered three requests at 0 s. She accepts one at 19 s. At 20 s the other two are taken back, and she's paused.
7. **A new agent goes last in a tie.** Ann is given r1 at 0 s and finishes it, Bo joins, and r2 goes to Ann again. NOTES.md prefers the agent who "has gone longest without being given one", and doesn't say that this counts from joining.
