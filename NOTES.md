# Notes

## Open questions about the spec
- **How does the library know that two searches reached the same state?** Copy, feed and release can't tell it. So there's a fourth callback, `fingerprint`. A parser that has only the three answers `None`, and gets the same repairs without the merging, at a higher price in budget.
- **Is "a place to resume" in the input, or in the search?** The caller gets both. `OutOfBudget` holds the nearest token at which parsing can resume, and running the same `Search` again carries on from where it stopped.
- **What if the budget runs out after some repairs were found?** They're returned, since they work and nothing cheaper does. `is_finished` then says that more budget might improve the list.

## Rules that must always hold
1. A suggested repair works. After its last edit the parser accepts the required number of tokens, or finishes the input.
2. A costlier repair never outranks a cheaper one. At the same cost, the one that gets further comes first.
3. Each state that the library copies is released exactly once, however the call ends, and isn't used afterward.
4. My own parser state is only ever copied. It's never fed or released.
5. The cheapest repair isn't missed, and merging loses no repair that I'd have been shown.
6. The search stops when its budget runs out or I cancel it, and the parser can really continue from the place that it then gives me.

## Other rules
