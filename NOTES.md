# Notes

## Rules that must always hold
1. The combinations announced to me and not yet withdrawn are exactly those that the current facts satisfy.
2. I'm never told that a load is ready while a fact that I ruled out, such as a hold, applies to it. That goes for a hold that I ruled out with `*`, however many words it has.
3. Publishing the same facts in another order leaves the same matches.
4. Every withdrawal names the fact whose arrival or removal caused it.
5. A fact stays until it's withdrawn or its time is up, and no longer.
6. I never miss an announcement without knowing it. If the broker can't keep me up to date, it ends my subscription or my connection, and other clients carry on.
7. A broker that's nearly empty has room for my hold. With 32M or more, one that has under 1,000 facts accepts another at once, or all the facts of a job, whatever it held before.
8. A request never sees an overdue fact.
9. Unless memory is short, a dispatcher may fall 200,000 changes behind.
10. No driver, tractor or trailer is ever in two jobs at once.
11. A load is only taken at a moment when it fits. A hold that I ruled out, and that customs already has its `OK` for, stops it.
12. I get all of a job or none of it, and no request finds part of one.
13. A `TAKE` is answered, and never refused for being busy, however fast publishers keep sending, unless rule 6 ends my connection first.
14. Only `TAKE`, `RELEASE`, `RENEW` and a job's ttl touch a fact whose first word is `taken`.
15. Publishers never wait for a desk. One that can't keep up gets `BYE behind` in place of any reply, and its request may have taken effect.
16. A purge never touches a fact that lacks its word.
17. No request finds a purge half done, and no other change comes between its withdrawals.
18. A purge never ends a job.
19. A subscription that keeps next to nothing costs nobody a hold, an announcement or a connection, whenever it's made.
20. With 256M, a broker that has never been full accepts my hold until it has 100,000 facts, unless subscriptions have used up the memory.
21. While the facts and subscriptions fit in the memory, a desk that's up to date is never reset for its own request, or because facts expire. But a desk that's behind keeps its changes until memory is short, even if a large desk then has no room.

## Other rules
- Facts don't survive a restart.
- A fact that's published belongs to nobody. Anyone who can connect may withdraw it, it outlives the connection that published it, and two publishers who send the same words share it.
- If a fact is published twice with different lifetimes, the later deadline counts.
- A full broker refuses a new hold, as it does any new fact. Any one client can fill it.
- A hold lapses at its deadline, even if its renewal is waiting to be read.
- Publishing a fact that's already there succeeds and announces nothing. Withdrawing one that isn't there is an error, so that a misspelling gets noticed.
- To shorten a fact's life, withdraw it and publish it again. Subscribers see both changes.
- Facts expire one at a time, by deadline and then by their words. So a match can form and break at once if a hold expires just before a fact that the match needs.
- A ttl is elapsed time, so setting the machine's date doesn't affect it.
- A match is its variables' words. Facts that differ only where a pattern has `_` or `*` make one match, which lasts until the last of them goes.
- A `*` gets `ERR bad-word` in a fact, as a whole pattern, or anywhere in a pattern but last.
- The order of a subscription's patterns can decide whether it has `too-many-matches`.
- Two variables may have the same word, and one fact may fit several patterns.
- A subscription needs at least one pattern without `not`. Its name belongs to its connection.
- A change is announced for each subscription in the order they were made, with its UNMATCH lines before its MATCH lines. Each kind is sorted, and so are a line's variables.
- Commands are upper case, and `not` may be in any case.
- When the process has run out of memory, a new fact gets `ERR too-many-facts`, and a connection that needs more is reset. A renewal, a withdrawal, a release or a purge is never refused for that, however many facts it covers.
- Subscriptions may use up the memory, since every client is trusted. At 32M, about 20 large ones and then 140 small ones do it. Any connection may then be reset, including that of customs, however few facts there are. So rule 7 covers what the broker holds and has held, and not that.
- `ERR reserved-fact` comes after the errors of form, and before `too-many-facts` and `no-such-fact`.
- A job's name and a subscription's are known by their places in the line, so one with `=` in it gets `ERR bad-word`, even if it looks like a ttl.
- A subscription that an earlier change has ended gets `ERR no-such-subscription` from `TAKE`. If it's ended while the `TAKE` is being handled, the take may still succeed after the `ENDED`, if the load fits its patterns.
- Words are sorted by their bytes, so `T7` comes before `ana`.
- A job's facts expire by the rule for any others. If another fact has the very same deadline, its expiry may be announced among theirs.
- A purge's word is known by its place in the line, so `PURGE ttl=1s` gets `ERR bad-word`.
- A fact that's overdue when a purge starts is announced as `expired`, before the purge. One whose time runs out during the purge is `withdrawn` if the purge covers it, and otherwise expires afterwards.
- A connection whose first line looks like an HTTP request, as `PUBLISH /x HTTP/1.1` does, is closed with no reply.
- A line that's cut off by the end of its connection does nothing.
- A request that gets no reply before its connection ends may still have taken effect.
