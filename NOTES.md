# Notes

## Open questions about the spec
None.

## Rules that must always hold
1. A suggested repair works. After its last edit the parser accepts every token that's left before the rejected one, and then the required number, or finishes the input.
2. A costlier repair never outranks a cheaper one. At the same cost, the one that gets further comes first.
3. Each state that the library copies is released exactly once, however the call ends, and isn't used afterward. Cancellation means `is_canceled`. A build with `--cancelable` can leak a copy, and isn't supported.
4. My own parser state is only ever copied. It's never fed or released.
5. A finished search doesn't miss the cheapest repair whose edits are near enough together, with or without fingerprints, and however it was split into runs. Merging loses no repair that I'd have been shown.
6. The search stops when its budget runs out or I cancel it, and the parser can really continue from the place that it then gives me.
7. When both searches finish, the first repair with looking back is no costlier than the first without, and at the same cost it gets at least as far.
8. Favorites only reorder. With no limit on the number of repairs, a finished search gives the same repairs with them as without.
9. With a limit, a finished search gives the start of that whole list, with or without fingerprints, and however it was split into runs.
10. The checker never passes a file that has an error, and says so whenever it leaves the rest unchecked.

## Other rules
- Nothing is edited before the first token that the caller gives, and the parser's stack is never unwound. A place to resume is one that suits the state just before the rejected token, and there may be none.
- A repair may start by deleting an earlier token, or by inserting before one. That costs nothing extra, and `max_repairs` and `extra_cost` cover the one list of all repairs.
- A repair's edits are fewer than `required` accepted tokens apart, but the count starts again at the rejected token. So a repair may edit there, or fewer than `required` accepted tokens on, however far back its previous edit was. Anything later belongs to the next error.
- The last edit may be any distance before the rejected token, which is then the first of the required ones.
- Reach, the lookahead and the place to resume count from the rejected token, and a repair's steps from where it starts.
- A replacement is given as an insertion and then a deletion, and never the other way round.
- A repair is favored if its first step inserts a favorite, wherever it starts. Its later steps don't count, and nor does deleting a favorite.
- Favorites only order the repairs that tie on cost and reach. Of those, the favored ones come first, in the order of their favorites. `max_repairs` applies after that. Next, the one that starts nearer the rejected token comes first. Then they're ordered by the first step where they differ, with or without fingerprints. The costlier step comes first, so an edit comes before an advance. At the same cost a deletion comes first, and then insertions by their kind's number.
- Any token can be deleted, and every edit costs at least 1. A token whose `insert` is `None` is never inserted.
- If the required tokens already parse, the first repair has no steps and costs 0.
- A token whose kind has no costs is refused when the search is made, even an earlier one. Its `position` counts from the first token that was given.
- A favorite that's listed twice has its first place, and one that may never be inserted has no effect. One whose kind has no costs is refused when it's named, with an error that gives the kind.
- Favorites change no repair's cost or reach, and no place to resume. They may be named again between runs, even of a finished search, and the new list replaces the old unless it's refused.
- If the parser rejects an earlier token as given, the run fails with `InconsistentParser`, whatever its budget.
- Earlier tokens count toward the budget each time that the search feeds them.
- If the budget runs out after some repairs were found, they're returned, and `is_finished` is false.
- Finding a place to resume has no budget, so a place is always given if there is one.
- A canceled run returns `Canceled` even if it had found repairs. Another run, with a budget of 0, returns them unless it's canceled too.
- Once a search has failed with `InconsistentParser`, every later run of it does too.

### The sample checker
- It looks back 20 tokens, but never past the last edit or skip that it made for the error before. It goes on from the first repair, wherever that starts.
- A suggestion that starts earlier begins with the line and column of the token where it starts.
- It leaves out a suggestion that would give the same tokens, spelled the same, as one above it, and shows no other in its place. An inserted name or number is only the same as another that's inserted.
- If looking back uses up the budget with no repair, or uses up its 10 seconds, it searches once more without looking back, with a fresh budget and 10 seconds more.
- It reports the first 100 errors just as it would with no limit. If it then finds another, it searches for no repair, prints "too many errors, so the rest isn't checked", and exits with 1. The library has no such limit.
- One byte order mark (U+FEFF) as the file's very first character is skipped, and takes no column. Anywhere else it's an unknown character.
- A combining mark (Unicode 17's category M) inside a name, or at its end, is part of that name. So a keyword with a mark after it is a name, as it is if its last letter and the mark are one character. Anywhere else a mark is unknown, unless Unicode also counts it as alphabetic. Columns count characters, marks included.
- It names no favorites.
- Its time on a correct file follows the file's length, however deep the nesting.
