# Reviews

## 2027-01-07, at 5c76b81 (transfers)
**No bug found.**

### What I tried
All of it ran in a separate program that added the package with `stet add`.
- README.md's first example, the demo and the benchmark. They do what it says, in about its times.
- 600 random days of 500 events, against a new model of the rules, comparing each answer and the exact words of each refusal and explanation. They had up to 16 agents and 9 skills, many ties, overlapping reserves, offers, transfers, non-ASCII names, repeated skills, capacities of 0 and 2^56, waits of 0 and 1 µs, starting times in the future and a clock set back. The only difference was gap 7 below.
- The first and last Moments, the longest waits, a transfer made twice, a transferred offer that lapses, and each value that's called the caller's bug. Each of those values stops the caller.
- Times with more agents, skills and reserves, a million requests added and canceled, and removing 1,000 agents.

### Gaps for the owner to decide
README.md or NOTES.md allows each of these, so none is counted as a bug. I saw each one happen.
1. **A reserve or a retry wait can refuse a transfer, and the agent isn't told why.** This is the open question in NOTES.md. Ann has r1, for billing. Bo is free and has billing and French, and French has a reserve of 1. Her transfer to him is refused with "agent Bo can't take request r1", though he has all that the ticket lists. So is a transfer to an agent who declined r1 a second ago, and it stays refused for 60 s. `explain` can't help, as r1 isn't waiting.
2. **A large pool is slow to fill,** since `assign` looks over every agent for each assignment. Here each agent has up to 4 skills, every agent suits every request, and there are no reserves. Giving one request to each agent took 1 s with 5,000 agents, 23 s with 20,000 and 78 s with 40,000. Giving 100,000 requests to 10,000 agents took 79 s. README.md's 4 s for 100,000 requests and 1,000 agents becomes 15 s if each has about 20 skills. The spec gives no size, but it does mention pools of machines.
3. **A backlog for a combination of skills that nobody has slows every call.** With 1,000 free agents and 100,000 such requests, `assign` and `next_deadline` each took over 1.5 s to find nothing. The caller runs both after each change.
4. **Other work can cost a reserve its place, with no overflow.** Bo has billing and French and a capacity of 2, and French has a reserve of 1. If he misses one billing offer with a miss limit of 1, he's paused, and a French caller waits until he's resumed. The rest after a billing call keeps that caller out too, as the owner has already settled.
5. **Separate reserves can idle an agent for good.** Ann has French and German, each with its own reserve of 1. A caller in each language, with no overflow time, is never served, and there's no next deadline. README.md warns of this, but `set_reserve` doesn't.
6. **An agent can accept an offer that it's no longer fit for.** Ann is offered r1, which requires French. She's then updated to have no French and a capacity of 0, and her accept succeeds.
7. **A skill that's preferred twice gives a needless deadline.** With senior preferred for both 10 s and 45 s, `next_deadline` is 10 s, when nothing changes, and then 45 s. It only costs a wake-up.
