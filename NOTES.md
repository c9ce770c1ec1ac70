# Notes

## Open questions about the spec
- **Does "after cancellation" include `stet::Limits`' `time` and `stop_when`?** It's taken to mean `is_canceled`. Those two only exist in a build with `--cancelable`, and can stop a run just before it calls `release`, which leaks that copy. Leaving the release to a cleanup cures that, but then a `release` that fails or panics is called twice for one copy, and a cleanup can't tell the two cases apart. A leak is safer than a double free, so README.md says not to build that way.
- **How does the library know that two searches reached the same state?** Copy, feed and release can't tell it. So there's a fourth callback, `fingerprint`. A parser that has only the three answers `None`, and gets the same repairs without the merging, at a higher price in budget.
- **Is "a place to resume" in the input, or in the search?** The caller gets both. `OutOfBudget` holds the nearest token at which parsing can resume, and running the same `Search` again carries on from where it stopped.
- **What if the budget runs out after some repairs were found?** They're returned, since they work and nothing cheaper does. `is_finished` then says that more budget might improve the list.
- **Is the budget a hard limit on the tokens that are fed?** No, it limits the search. The last edit is seen through and the repairs are checked whatever that takes, since a hard limit would throw away repairs that were found. `is_canceled` is the hard limit.
- **Should finding a place to resume have a budget too?** It has none, so that a place is always given if there is one. That's quick with a small `required`. If the whole input is required, a second error 40,000 tokens on makes it feed 160 million, in 8 s. With a budget, the caller would sometimes get no place.
- **Should a file's searches share its tokens?** Each `Search::new` copies the rest of the input, which keeps the interface small. So a file of a million tokens with an error in each of its 72,000 lines takes 18 s. Sharing them would take a second handle.
- **Should a run that's canceled while it checks its repairs keep those checks?** It doesn't, so every repair has been tried on the state that this run was given. The price is that runs which are always canceled early never finish.

## Rules that must always hold
1. A suggested repair works. After its last edit the parser accepts the required number of tokens, or finishes the input.
2. A costlier repair never outranks a cheaper one. At the same cost, the one that gets further comes first.
3. Each state that the library copies is released exactly once, however the call ends, and isn't used afterward. The first question above has the one known exception.
4. My own parser state is only ever copied. It's never fed or released.
5. The cheapest repair isn't missed, and merging loses no repair that I'd have been shown.
6. The search stops when its budget runs out or I cancel it, and the parser can really continue from the place that it then gives me.

## Other rules
- Nothing before the point of failure is edited, and the parser's stack is never unwound. So a place to resume is one that suits the state as it is, and there may be none.
- A repair's edits are fewer than `required` accepted tokens apart. Anything later belongs to the next error.
- A replacement is given as an insertion and then a deletion, and never the other way round.
- Repairs that tie on cost and reach are ordered by the first step where they differ, with or without fingerprints. The costlier step comes first, so an edit comes before an advance. At the same cost a deletion comes first, and then insertions by their kind's number.
- Any token can be deleted, and every edit costs at least 1. A token whose `insert` is `None` is never inserted.
- If the required tokens already parse, the first repair has no steps and costs 0.
- A token whose kind has no costs is refused by `Search::new`.
- A canceled run returns `Canceled` even if it had found repairs. Another run, with a budget of 0, returns them unless it's canceled too.
- Once a search has failed with `InconsistentParser`, every later run of it does too.
