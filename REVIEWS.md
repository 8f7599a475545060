# Reviews

## 2027-01-08, at c68e6a0
One bug was found. No announcement or reply was wrong, and no fact was lost.

### Bug: a desk with a large subscription is reset while half the memory is free
**Input.** Start the built program with `STET_MEMORY=32M`. For each N from 0 to 2999, the gate publishes `driver DN TN`, `tractor TN ok`, `hitched TN RN` and `paperwork RN cleared ttl=1h`. That's 12,000 facts. One desk subscribes to `ready` as in README.md's "Taking a load", and reads its 3,000 matches and the `OK`. Then either:

1. The desk sends `TAKE J1 ready driver=D1 tractor=T1 trailer=R1`, or `PURGE R1`.
2. The desk only reads, while the gate publishes `hold R0 ttl=100ms`, `hold R1 ttl=101ms` and so on, up to `hold R999 ttl=1099ms`.

**The right answer** is R1's `UNMATCH` and `OK` for the first, and 1,000 `UNMATCH` and 1,000 `MATCH` lines for the second. By rule 13 a `TAKE` is answered unless the broker can't keep the desk up to date, and this desk is up to date. README.md only allows it to be reset if it needs over 1 GiB or "subscriptions have used up the memory". They haven't: in the same state, a second desk can subscribe to `paperwork ?r cleared` and take a trailer, and the gate can publish 3,000 more facts.

**What it did.** It reset the desk's connection, with no reply and no `BYE`, in every run (5 of each request, and 10 of the second case). The request had no effect. Connecting, subscribing and sending the `TAKE` again got the same reset, three times out of three, so that desk can't take a load. The log says:

    task stopped: Memory: there isn't enough memory left to copy its data (the process's limit is 32 MB, with 17 MB in use, and this task is using 12086 KB and asked for 12083 KB more)

- That desk's `PUBLISH`, `WITHDRAW`, `RENEW` and `RELEASE` were reset too. `PING` and `UNSUBSCRIBE` worked, and so did a `PURGE` from the gate.
- It also happens with 256M. With 24,000 loads, a lone desk that took them in turn was reset at its 151st `TAKE`. With 10,000 loads and three desks, the first `TAKE` or `PURGE` was. Both were so in 5 runs out of 5.
- It didn't happen without a memory limit.

### For the owner to decide
These follow the ticket, README.md or NOTES.md, but each could hurt a user. All were seen on the built program.

- **Purging one trailer can lift another's hold.** With `hold R1 same-seal-as R2`, `PURGE R2` announces R1 as ready.
- **A full broker refuses a hold, and the load can still be taken.** At 100,000 facts, `PUBLISH hold R2` got `ERR too-many-facts`. After one unrelated withdrawal, a `TAKE` of R2 got `OK`. The only defence is for customs to withdraw `synced customs` in time.
- **A purge leaves the trailer taken** (the open question in NOTES.md). A second `PURGE R1` gets `ERR no-such-fact`, as if R1 were off the board. But on its next trip it isn't announced as ready until the old job is released.
- **A large purge can cut off a desk that's reading.** On a full 32M broker, purging 20,000 facts and publishing one straight afterwards gave `BYE behind` to a desk that was up to date and had no matches. Purging 2,000 didn't.
- **Desks can get a publisher reset.** At 32M, with 500 desks subscribed, the gate was reset while publishing its first 40 facts.

### What else was tried, on the built program
- 75,000 random requests from three connections, with purges, jobs, `not`, `_` and `*`. Every announcement and reply agreed with a model written for this review.
- Three publishers and three desks racing for 20 s, with purges and ttls of a few milliseconds. In 7,000 jobs, no desk found part of one or a word in two, and each ended with the same matches as a new subscriber.
- Filling and purging brokers from 16M to no limit, again and again, with small, largest and mixed facts. Every purge succeeded, and a hold was accepted straight afterwards.
- 100,000 facts expiring together, joins just under and over their limit, a subscription that needs over 1 GiB, and shutdown with 500 desks.
- Tiny, huge and malformed ttls, lines of 4,096 and 4,097 bytes, odd whitespace and bytes, lines that look like HTTP, and a line that's cut off.

Purging 100,000 small facts took 0.5 s when they all had `ttl=1h`, and 1 s when their ttls differed. README.md gives 0.3 s.

## 2027-01-08, second review, at 3405cd7
Two more bugs were found, on the built program. In each, customs' hold is refused by a broker that README.md says has room, so the load goes on looking ready. The bug above is still open.

### Bug 1: a 256M broker that has never been full refuses facts at about 68,000
**Input.** Start with `STET_MEMORY=256M`. There's one client, and no subscription.

1. For each N from 0 to 199,999, publish `note N N … N`, with N fifteen times, as a number of 40 digits. Withdraw it straight away unless N is a multiple of 10. Every request gets `OK`, and 20,000 facts are left.
2. Publish `large N N … N`, with N fifteen times, as a number of 64 digits counting from 0, until one is refused.
3. Send `PUBLISH hold R2 x-ray`.

**The right answer** is `OK` until there are 100,000 facts. README.md says "The broker holds 100,000 facts, for which it needs up to 256 MB", and the ticket "Let no hold go unseen" asked for 100,000 of the largest in 256 MB. NOTES.md only excuses a broker that "has been kept full", and this one never was. A fresh broker accepts the same 20,000 `note` facts and 80,000 `large` ones.

**What it did.** The fact and then the hold got `ERR too-many-facts` at about 67,400 facts, in 5 runs out of 5. After a pause it took about 1,400 more. From then on it refused both, for as long as it was tried, which was up to 45 s after the first refusal.

- With 30 digits in step 1, it stopped at 86,890 facts.
- Shorter facts show it on a smaller broker. At 32M, publish `seen RN gate` for N from 0 to 99,999, and withdraw each at once unless N is a multiple of 50. Then fill it with `manifest RN N N N`, where the last three words have 36 digits. It's full at 10,158 facts, where a fresh broker given the same facts holds 30,348.

### Bug 2: when a few desks subscribe, a half-full broker refuses holds and cuts off other desks
**Input.** Start with `STET_MEMORY=32M`. For each N from 0 to 4,999, the gate publishes `driver DN TN`, `tractor TN ok`, `hitched TN RN` and `paperwork RN cleared ttl=1h`. That's 20,000 facts, of the 45,000 that README.md says fit. Then either:

1. Ten desks each send `SUBSCRIBE held hold ?r *`, one after another, as they would on reconnecting. Each gets `OK` and no match. Then send `PUBLISH hold R2`.
2. Another desk has 30 subscriptions to `blink ?n`, with names of 64 digits, made before the facts came. It's up to date, and pauses its reading while the gate publishes and withdraws `blink 1` 2,500 times. Six desks subscribe as in 1, and the gate sends `WITHDRAW tractor T1 ok`. The paused desk then sends `PING` and reads on.

**The right answer** is `OK` for the hold, and all 150,000 announcements and `OK` for the paused desk. The broker isn't full, and the subscriptions haven't used up the memory: they have no matches, and the whole process has 16 MB resident in the first case. By rule 9 a desk may fall 200,000 changes behind unless memory is short, which README.md defines by the facts, their history and the reserve alone. Both answers are right if the ten desks subscribe before the facts come, or if the six don't subscribe.

**What it did.**
1. The hold got `ERR too-many-facts`, and so did each retry for nearly 3 s, in 5 runs out of 5. Nothing was logged about it.
2. The paused desk, at most 5,001 changes behind, got `BYE behind` after 3,930 lines, in 3 runs out of 3. With ten desks in place of six, it was reset.

With 40,000 facts, one desk's `SUBSCRIBE` is enough to get the hold refused, and with 36,000 two are. At 64M, five desks did it with 80,000 facts.

### For the owner to decide
- **Desks that subscribe close together are reset, however little they ask for.** At 64M with 96,000 facts, desks sent `SUBSCRIBE held hold ?r *` 0.1 s apart. The seventh was reset in 5 runs out of 5, and a retry 3 s later worked. At 256M with 100,000 of the largest facts, 4 of 10 that subscribed at once were reset. NOTES.md lets subscriptions use up the memory, but these have no matches, and 200 of them fit at 64M if they're made before the facts come.

### What else was tried, with nothing found
- The real timeouts, over 11 minutes: silent publishers, desks that only listen, half a line, a line split after a long silence, a ttl of over 10 minutes, and shutdown.
- Pipelined requests before an overlong line, an unknown command or a half-close. Each earlier reply arrived.
- 165,000 to 500,000 loads in turn through publish, take, purge and release, at 32M and with no limit. No request was refused, and memory stayed level.
- Running out of connections, by memory and by file descriptors, and 4,000 desks that left partway through a `SUBSCRIBE` or a line.
- A `TAKE` sent in two pieces during floods, including floods of the load's own hold, and the time for each kind of request with 24,000 loads.
- The largest ttl that's accepted, for a fact and a job, and other ways to write a ttl.
- 20 subscriptions of nearly 100,000 combinations each, which one fact forms and breaks. That held the others up for 0.8 s.
