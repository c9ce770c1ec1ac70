# Reviews

## 2027-01-07, after favorites (50ba3a2)
**No bug found.**

### What I tried
All of it went through Rust callers that aren't committed.
- **A new exhaustive model** agreed on 100,000 damaged inputs, for random pushdown grammars and the sample's grammar. They had costs of 1 to 5, up to 12 earlier tokens, up to 5 favorites, and options from their least to `1 << 56`. Each was searched with fingerprints, with none and with only some. Runs were whole, split or canceled, with the favorites changed in between. No copy leaked, or was used after a rejection.
- **Dropped commas.** All of 2,000 were suggested, with and without looking back. They are in this small grammar even with no favorites, so that says little about the owner's 81.
- **Odd calls:** a search inside another's callback, one moved to a new thread for each run, no kinds of token, a budget of `usize::MAX`, a favorite of `u32::MAX`, and a memory limit during `set_favorites`.
- **Size:** 890,000 tokens with each option at its largest, a million earlier tokens, and an error nested a million deep. README.md's times for ten thousand errors and a million earlier tokens held, roughly.
- **The checker** on 88,000 damaged files, with budgets from 0 up. It never panicked, and where every error had a repair, making the first of each gave a correct file. I also gave it an empty file, CRLF, bad UTF-8, prose and Rust source.

### Gaps for the owner to decide
I saw each of these. The first is still open in NOTES.md, and 2 to 4 aren't written down elsewhere.
1. **A favorite only wins ties.** With `,` as the favorite, `f(a b + c));` gives insert `(` and then insert `,`, since `(` gets further. With a name as the favorite and looking back, `f(a,);` gives only the cheaper deletion of `,`. The ticket says "favored repairs come first", but rule 2 in NOTES.md forbids that here.
2. **The checker has no limit for a whole file.** Its budget and its 10 seconds are for each search. The language has no comments, so 1,000 lines that each end in `// work out the new total here` take 33 s, and 4,000 take 111 s. Should it stop after some number of errors?
3. **With no limit on the budget, a hopeless search takes memory until it's canceled.** `f` and a hundred `(` took about 1 GB and 11 s for a budget of 20 million. README.md offers `1 << 56` for no limit, with no warning about memory.
4. **The checker takes a byte order mark for an error.** A correct file that starts with one exits with 1, and the token to delete is invisible in the message.

README.md or NOTES.md already gives the rest.

5. **Colliding fingerprints give a wrong answer with no error.** If `fingerprint` always returns `Some(0)`, as a stub might, `f(a b);` gets only "delete `b`", and `f((a;` gets `NoRepair`.
6. **Each search copies the rest of the input.** A million tokens with a `)` missing from each of 77,000 lines take 51 s.
7. **Finding a place to resume has no budget.** With `required` at `1 << 56` and a second error 40,000 tokens on, a run with a budget of 1,000 fed 200 million tokens in 15 s.
8. **Runs that are always canceled early never finish.** `f(a b);` before 400 correct tokens was unfinished after 10,000 runs that were each canceled at 700 tokens. At 900 it took two.
9. **A build with `--cancelable` leaks copies.** That happened in 41 of 200 runs that `Limits::time` stopped. The owner has already ruled that build out.
