# Notes

## Open questions
SPEC.md is silent on these. Each has the answer that the broker gives today.

- **Should facts survive a restart?** They don't. After a restart a hold is missing until its publisher sends it again, and a load could look ready meanwhile. README.md shows how a subscription can wait for each publisher to catch up.
- **Does a fact belong to its publisher?** No. There's no sign-in, anyone who can connect may withdraw any fact, and a fact outlives the connection that published it. Two publishers who send the same words share one fact.
- **If a fact is published twice with different lifetimes, which counts?** The one that ends later. Letting the last one win would make the order matter, and could cut a hold short.
- **Should a hold with too few or too many words still block a load?** It doesn't. `not hold ?trailer _` ignores both `hold R2` and `hold R2 x ray`, so the load is announced and nobody is warned. A pattern for "any further words" would catch them.
- **Should a hold get in when the broker is full?** It doesn't. Its publisher gets `ERR too-many-facts`, and the load still looks ready. Any one client can fill the broker. A quota for each publisher would need a sign-in.
- **Should a hold lapse while its renewal is waiting to be read?** It does. If a costly subscription holds the broker up past the hold's deadline, the load is announced and then withdrawn. Lower limits on subscriptions would shorten the wait.
- **If a hold and the paperwork run out almost together, should the load be announced in between?** It is, if the hold goes first, even by a microsecond. Announcing only their net effect would hide a match that did hold.
- **Should the order of a subscription's patterns matter to its limit?** It can. With 400 drivers and tractors in one yard, `driver ?d ?y, tractor ?t ?y, assigned ?d ?t` gets `ERR too-many-matches`, but is accepted with `assigned` second. The broker could choose the order from the facts.

## Rules that must always hold
1. The combinations announced to me and not yet withdrawn are exactly those that the current facts satisfy.
2. I'm never told that a load is ready while a fact that I ruled out, such as a hold, applies to it.
3. Publishing the same facts in another order leaves the same matches.
4. Every withdrawal names the fact whose arrival or removal caused it.
5. A fact stays until it's withdrawn or its time is up, and no longer.
6. I never miss an announcement without knowing it. If the broker can't keep me up to date, it ends my subscription or my connection, and other clients carry on.

## Other rules
- Publishing a fact that's already there succeeds and announces nothing. Withdrawing one that isn't there is an error, so that a misspelling gets noticed.
- To shorten a fact's life, withdraw it and publish it again. Subscribers see both changes.
- Facts expire one at a time, by deadline and then by their words. So a match can form and break at once if a hold expires just before a fact that the match needs.
- A ttl is elapsed time, so setting the machine's date doesn't affect it.
- A match is its variables' words. Facts that differ only where a pattern has `_` make one match, which lasts until the last of them goes.
- Two variables may have the same word, and one fact may fit several patterns.
- A subscription needs at least one pattern without `not`. Its name belongs to its connection.
- A change is announced for each subscription in the order they were made, with its UNMATCH lines before its MATCH lines. Each kind is sorted, and so are a line's variables.
- Commands are upper case, and `not` may be in any case.
- When the process is short of memory, a new fact gets `ERR too-many-facts`, and a connection that needs more is reset. A renewal or a withdrawal is never refused. If a broker has been kept full while the sizes of its facts changed, it may go on refusing new ones until most of the others have gone.
- A connection whose first line looks like an HTTP request, as `PUBLISH /x HTTP/1.1` does, is closed with no reply.
- A line that's cut off by the end of its connection does nothing.
- A request that gets no reply before its connection ends may still have taken effect.
