# Reviews

## 2027-01-08, at c68e6a0
One bug was found. No announcement or reply was wrong, and no fact was lost.

### Bug: a desk with a large subscription is reset while half the memory is free
**Input.** Start the built program with `STET_MEMORY=32M`. For each N from 0 to 2999, the gate publishes `driver DN TN`, `tractor TN ok`, `hitched TN RN` and `paperwork RN cleared ttl=1h`. That's 12,000 facts. One desk subscribes to `ready` as in README.md's "Taking a load", and reads its 3,000 matches and the `OK`. Then either:

1. The desk sends `TAKE J1 ready driver=D1 tractor=T1 trailer=R1`, or `PURGE R1`.
2. The desk only reads, while the gate publishes `hold R0 ttl=100ms`, `hold R1 ttl=101ms` and so on, up to `hold R999 ttl=1099ms`.

**The right answer** is R1's `UNMATCH` and `OK` for the first, and 1,000 `UNMATCH` and 1,000 `MATCH` lines for the second. By rule 13 a `TAKE` is answered unless the broker can't keep the desk up to date, and this desk is up to date. README.md only allows it to be reset if it needs over 1 GiB or "subscriptions have used up the memory". They haven't: in the same state, a second desk can subscribe to `paperwork ?r cleared` and take a trailer, and the gate can publish 3,000 more facts.

**What it did.** It reset the desk's connection, with no reply and no `BYE`, in every run (5 of each request, and 10 of the second case). The request had no effect. Connecting, subscribing and sending the `TAKE` again got the same reset, three times out of three, so that desk can't take a load. The log says:

    task stopped: Memory: there isn't enough memory left to copy its data (the process's limit is 32 MB, with 17 MB in use, and this task is using 12086 KB and asked for 12083 KB more)

- That desk's `PUBLISH`, `WITHDRAW`, `RENEW` and `RELEASE` were reset too. `PING` and `UNSUBSCRIBE` worked, and so did a `PURGE` from the gate.
- It also happens with 256M. With 24,000 loads, a lone desk that took them in turn was reset at its 151st `TAKE`. With 10,000 loads and three desks, the first `TAKE` or `PURGE` was. Both were so in 5 runs out of 5.
- It didn't happen without a memory limit.

### For the owner to decide
These follow the ticket, README.md or NOTES.md, but each could hurt a user. All were seen on the built program.

- **Purging one trailer can lift another's hold.** With `hold R1 same-seal-as R2`, `PURGE R2` announces R1 as ready.
- **A full broker refuses a hold, and the load can still be taken.** At 100,000 facts, `PUBLISH hold R2` got `ERR too-many-facts`. After one unrelated withdrawal, a `TAKE` of R2 got `OK`. The only defence is for customs to withdraw `synced customs` in time.
- **A purge leaves the trailer taken** (the open question in NOTES.md). A second `PURGE R1` gets `ERR no-such-fact`, as if R1 were off the board. But on its next trip it isn't announced as ready until the old job is released.
- **A large purge can cut off a desk that's reading.** On a full 32M broker, purging 20,000 facts and publishing one straight afterwards gave `BYE behind` to a desk that was up to date and had no matches. Purging 2,000 didn't.
- **Desks can get a publisher reset.** At 32M, with 500 desks subscribed, the gate was reset while publishing its first 40 facts.

### What else was tried, on the built program
- 75,000 random requests from three connections, with purges, jobs, `not`, `_` and `*`. Every announcement and reply agreed with a model written for this review.
- Three publishers and three desks racing for 20 s, with purges and ttls of a few milliseconds. In 7,000 jobs, no desk found part of one or a word in two, and each ended with the same matches as a new subscriber.
- Filling and purging brokers from 16M to no limit, again and again, with small, largest and mixed facts. Every purge succeeded, and a hold was accepted straight afterwards.
- 100,000 facts expiring together, joins just under and over their limit, a subscription that needs over 1 GiB, and shutdown with 500 desks.
- Tiny, huge and malformed ttls, lines of 4,096 and 4,097 bytes, odd whitespace and bytes, lines that look like HTTP, and a line that's cut off.

Purging 100,000 small facts took 0.5 s when they all had `ttl=1h`, and 1 s when their ttls differed. README.md gives 0.3 s.
