# Notes

## Open questions
SPEC.md is silent on these. Each has the answer that the broker gives today.

- **Should facts survive a restart?** They don't. After a restart a hold is missing until its publisher sends it again, and a load could look ready meanwhile. README.md shows how a subscription can wait for each publisher to catch up.
- **Does a fact belong to its publisher?** No. There's no sign-in, anyone who can connect may withdraw any fact, and a fact outlives the connection that published it. Two publishers who send the same words share one fact.
- **If a fact is published twice with different lifetimes, which counts?** The one that ends later. Letting the last one win would make the order matter, and could cut a hold short.

## Rules that must always hold
1. The combinations announced to me and not yet withdrawn are exactly those that the current facts satisfy.
2. I'm never told that a load is ready while a fact that I ruled out, such as a hold, applies to it.
3. Publishing the same facts in another order leaves the same matches.
4. Every withdrawal names the fact whose arrival or removal caused it.
5. A fact stays until it's withdrawn or its time is up, and no longer.
6. I never miss an announcement without knowing it. If the broker can't keep me up to date, it ends my subscription or my connection, and other clients carry on.
