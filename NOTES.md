# Notes

## Rules that must always hold
Tickets and commits refer to these by number. So a rule keeps its number, and one that's merged into another leaves a gap.

- **Rule 1.** The combinations announced to me and not yet withdrawn are exactly those that the current facts satisfy, in whatever order the facts were published.
- **Rule 2.** I'm never told that a load is ready while a fact that I ruled out, such as a hold, applies to it. That goes for a hold that I ruled out with `*`, however many words it has.
- **Rule 4.** Every withdrawal names the fact whose arrival or removal caused it.
- **Rule 5.** A fact stays until it's withdrawn or its time is up, and no longer, so a request never sees an overdue fact.
- **Rule 6.** Publishers never wait for a desk, and I never miss an announcement without knowing it. If the broker can't keep me up to date, it ends my subscription or my connection, and other clients carry on. If I can't keep up, I get `BYE behind` in place of any reply, and my request may have taken effect. Unless my connection ends in one of these ways, a `TAKE` is answered, and never refused for being busy, however fast publishers keep sending.
- **Rule 7.** With 32M or more, a broker that has under 1,000 facts accepts my hold at once, or all the facts of a job, whatever it held before. With 256M, one that has never been full accepts it until it has 100,000 facts. Both hold unless subscriptions have used up the memory.
- **Rule 9.** Unless memory is short, a dispatcher may fall 200,000 changes behind.
- **Rule 10.** No driver, tractor or trailer is ever in two jobs at once.
- **Rule 11.** A load is only taken at a moment when it fits. A hold that I ruled out, and that customs already has its `OK` for, stops it.
- **Rule 12.** I get all of a job or none of it, and no request finds part of one.
- **Rule 14.** Only `TAKE`, `RELEASE`, `RENEW` and a job's ttl touch a fact whose first word is `taken`, so a purge never ends a job.
- **Rule 16.** A purge never touches a fact that lacks its word.
- **Rule 17.** No request finds a purge half done, and no other change comes between its withdrawals.
- **Rule 19.** A subscription that keeps next to nothing costs nobody a hold, an announcement or a connection, whenever it's made.
- **Rule 21.** While the facts and subscriptions fit in the memory, a desk that's up to date is never reset for its own request, or because facts expire. But a desk that's behind keeps its changes until memory is short, even if a large desk then has no room.

## Other rules
- A fact that's published belongs to nobody. Anyone who can connect may withdraw it, it outlives the connection that published it, and two publishers who send the same words share it.
- Publishing a fact that's already there succeeds and announces nothing. Withdrawing one that isn't there is an error, so that a misspelling gets noticed.
- To shorten a fact's life, withdraw it and publish it again. Subscribers see both changes.
- A ttl is elapsed time, so setting the machine's date doesn't affect it. A hold lapses at its deadline, even if its renewal is waiting to be read.
- Facts expire one at a time, by deadline and then by their words. So a match can form and break at once if a hold expires just before a fact that the match needs, and a fact with the very same deadline as a job may expire among that job's facts.
- A fact that's overdue when a purge starts is announced as `expired`, before the purge. One whose time runs out during the purge is `withdrawn` if the purge covers it, and otherwise expires afterwards.
- A match is its variables' words. Facts that differ only where a pattern has `_` or `*` make one match, which lasts until the last of them goes.
- Two variables may have the same word, and one fact may fit several patterns.
- A subscription needs at least one pattern without `not`. Its name belongs to its connection.
- A change is announced for each subscription in the order they were made, with its UNMATCH lines before its MATCH lines. Each kind is sorted, and so are a line's variables.
- Words are sorted by their bytes, so `T7` comes before `ana`.
- A subscription that an earlier change has ended gets `ERR no-such-subscription` from `TAKE`. If it's ended while the `TAKE` is being handled, the take may still succeed after the `ENDED`, if the load fits its patterns.
- Commands are upper case, and `not` may be in any case.
- A `*` gets `ERR bad-word` in a fact, as a whole pattern, or anywhere in a pattern but last.
- A job's name, a subscription's name and a purge's word are known by their places in the line. So one with `=` in it gets `ERR bad-word` even if it looks like a ttl, as in `PURGE ttl=1s`.
- `ERR reserved-fact` comes after the errors of form, and before `too-many-facts` and `no-such-fact`.
- When the process has run out of memory, a new fact gets `ERR too-many-facts`, and a connection that needs more is reset. A renewal, a withdrawal or a release is never refused for that.
- A connection whose first line looks like an HTTP request, as `PUBLISH /x HTTP/1.1` does, is closed with no reply.
- A line that's cut off by the end of its connection does nothing. A whole request that gets no reply before then may still have taken effect.
