# Notes

## Open questions about the spec
None.

## Rules that must always hold
1. A suggested repair works. After its last edit the parser accepts every token that's left before the rejected one, and then the required number, or finishes the input.
2. A costlier repair never outranks a cheaper one. At the same cost, the one that gets further comes first.
3. Each state that the library copies is released exactly once, however the call ends, and isn't used afterward. Cancellation means `is_canceled`. A build with `--cancelable` can leak a copy, and isn't supported.
4. My own parser state is only ever copied. It's never fed or released.
5. A finished search doesn't miss the cheapest repair whose edits are near enough together, with or without fingerprints, and however it was split into runs. Merging loses no repair that I'd have been shown.
6. The search stops when its budget runs out or I cancel it, and the parser can really continue from the place that it then gives me.
7. When both searches finish, the first repair with looking back is no costlier than the first without, and at the same cost it gets at least as far.
8. Favorites only reorder. A finished search has the same whole list of repairs with them as without, and `max_repairs` gives the start of that list, with or without fingerprints, and however it was split into runs.
9. The checker never passes a file that has an error, and says so whenever it leaves the rest unchecked.

## Other rules
These are the ones that neither SPEC.md nor README.md gives.

### The library
- Nothing is edited before the first token that the caller gives, and the parser's stack is never unwound. So a place to resume can be far off, and there may be none.
- A repair may start any distance back, by deleting an earlier token or by inserting before one. That costs nothing extra, and `max_repairs` and `extra_cost` cover the one list of all repairs.
- A replacement is given as an insertion and then a deletion, and never the other way round.
- Repairs that still tie after README.md's ranking are ordered by the first step where they differ. The costlier step comes first, so an edit comes before an advance. At the same cost a deletion comes first, and then insertions by their kind's number.
- Favorites may be named again even when the search is finished, and its next run ranks the repairs by the new list.
- Any token can be deleted, and every edit costs at least 1.
- If the required tokens already parse, the first repair has no steps and costs 0.
- A token whose kind has no costs is refused when the search is made, even an earlier one. Its `position` counts from the first token that was given.
- If the budget runs out after some repairs were found, they're returned, and `is_finished` is false.
- A canceled run returns `Canceled` even if it had found repairs. Another run, with a budget of 0, returns them unless it's canceled too.

### The sample checker
- It exits with 0 for a correct or empty file, and with 1 for one that has errors. If it isn't given exactly one file, or can't read it as UTF-8, it prints one line on standard error and exits with 2.
- It looks back 20 tokens, but never past the last edit or skip that it made for the error before. It goes on from the first repair, wherever that starts.
- A suggestion that starts earlier begins with the line and column of the token where it starts.
- It leaves out a suggestion that would give the same tokens, spelled the same, as one above it, and shows no other in its place. An inserted name or number is only the same as another that's inserted.
- If looking back uses up the budget with no repair, or uses up its 10 seconds, it searches once more without looking back, with a fresh budget and 10 seconds more.
- If the only place to resume is the end of the file, it says that the rest isn't checked.
- When it finds a 101st error, it searches for no repair, prints "too many errors, so the rest isn't checked", and exits with 1. The first 100 are reported just as they would be with no limit.
- One byte order mark (U+FEFF) as the file's very first character is skipped, and takes no column. Anywhere else it's an unknown character.
- A combining mark (Unicode 17's category M) inside a name, or at its end, is part of that name. So a keyword with a mark after it is a name, as it is if its last letter and the mark are one character. Anywhere else a mark is unknown, unless Unicode also counts it as alphabetic. Columns count characters, marks included, and a tab is one.
- A word that begins with a digit and isn't all digits, such as `12ab`, is one unknown token.
- Its time on a correct file follows the file's length, however deep the nesting.
