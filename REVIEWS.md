# Reviews

## 2027-01-07, a second look after favorites (6d18155)
**One bug: the library can't be released.** I found no wrong answer, leak or panic.

### The bug
- **Input.** In a clean clone, run `stet release --lib rust repair.stet -o dist/rust`. README.md's `stet build` warns that it isn't a release, and says "Build with stet release before you ship".
- **The right answer.** It writes the crate. The job is a library for a Rust program, and `stet prove --thorough` proves all 83 claims of the same commit, so the gate doesn't notice.
- **What it did.** It wrote nothing, and ended with `release: FAILED at repair.stet:230 (unproved)`. That's the claim that copies are released, and it holds up four more. It failed the same way with `--fresh` on an idle machine, and after `stet prove --thorough` had passed in the same folder. This was Stet 20270105-b000e3838.

### What I tried
It all used README.md's `stet build`, with callers that aren't committed.
- **A real grammar and real files.** I used Python's grammar, with 87 kinds of token and every cost at 1, and made 2,300 damaged inputs from 158 files of its standard library. Each was searched with 0 and with 20 earlier tokens. The repairs of cost 1 matched those from trying every single edit, in the same order. Finished searches agreed without fingerprints, and when split into runs. The slowest took 53 ms.
- **The ticket's complaint.** Of 1,000 commas that I dropped from those files, 208 were suggested with no favorites. With `,` as the favorite 939 were, and with looking back too, all of them.
- **A long-lived host.** Memory stayed flat over 400,000 searches that finished, were canceled, failed or panicked, over a million runs of one search, and over 20,000 threads. I also had 100,000 searches alive at once, and 500 running at once.
- **Tight places:** a nearly full stack, a callback that uses 6 MB of stack, searches in destructors during a panic and at a thread's exit, and 800 memory limits on a search that can finish. Each gave the right answer or a clean error, and left no copy behind.
- **The checker** on strings, comments, unclosed blocks, control characters, a 50 MB name, a link, a folder, a full disk and its own output.

### Gaps for the owner to decide
I saw each of these. The nine in the review below still stand, as the code hasn't changed.
1. **Looking back can miss the cheapest repair when there are two slips.** For `f(a, b) < $ 2 { g(); }`, inserting `while` and deleting `$` costs 3 and mends the file. The checker gives three repairs of cost 4, which all delete `)` and `{`, and then a false error at the `;`. With the `$` after the `{`, both slips are found. NOTES.md allows this, since a repair's edits are fewer than `required` tokens apart. But here the first edit is no repair alone, so the second can't be left to the next error. README.md doesn't mention that limit, and says that the model "tries every sequence of steps".
2. **With no limit on the repairs, the budget limits neither time nor memory.** With `max_repairs` at `1 << 56` and a budget of 100,000, `f(1 1 1 1 1 1 1 1 1 1 1 1);` returned 4 million repairs, in 18 s and 2.5 GB. Each further `1` makes that four times as much. README.md warns that such a run feeds more tokens, but not about memory.
3. **The checker's time grows with the square of the file when its repairs leave blocks open.** In copies of `while x < 3 { f(x); end`, it deletes each `end` and inserts no `}`. 1,000 blocks take 7 s, 2,000 take 27 s, and 5,000 take 3 minutes. With a `}` after each `end`, the same 5,000 errors take 8 s. README.md only says that a deep state is slower.
4. **A place to resume can be far off, or missing, since the parser's stack is never unwound.** After `let x = f(a, /* the quick brown fox: jumps over the lazy dog */);`, a next line of `let y 2;` isn't checked. With 26 `@` as the name in a `let`, the checker skips two lines that have errors, and resumes in the middle of the next `let`. Both times it says so.
5. **The checker refuses names that have some combining marks.** `let café = 1;` passes if `é` is one character, but not if it's `e` and an accent, which looks the same. `let नमस्ते = 1;` fails too.

## 2027-01-07, after favorites (50ba3a2)
**No bug found.**

### What I tried
All of it went through Rust callers that aren't committed.
- **A new exhaustive model** agreed on 100,000 damaged inputs, for random pushdown grammars and the sample's grammar. They had costs of 1 to 5, up to 12 earlier tokens, up to 5 favorites, and options from their least to `1 << 56`. Each was searched with fingerprints, with none and with only some. Runs were whole, split or canceled, with the favorites changed in between. No copy leaked, or was used after a rejection.
- **Dropped commas.** All of 2,000 were suggested, with and without looking back. They are in this small grammar even with no favorites, so that says little about the owner's 81.
- **Odd calls:** a search inside another's callback, one moved to a new thread for each run, no kinds of token, a budget of `usize::MAX`, a favorite of `u32::MAX`, and a memory limit during `set_favorites`.
- **Size:** 890,000 tokens with each option at its largest, a million earlier tokens, and an error nested a million deep. README.md's times for ten thousand errors and a million earlier tokens held, roughly.
- **The checker** on 88,000 damaged files, with budgets from 0 up. It never panicked, and where every error had a repair, making the first of each gave a correct file. I also gave it an empty file, CRLF, bad UTF-8, prose and Rust source.

### Gaps for the owner to decide
I saw each of these. The first is still open in NOTES.md, and 2 to 4 aren't written down elsewhere.
1. **A favorite only wins ties.** With `,` as the favorite, `f(a b + c));` gives insert `(` and then insert `,`, since `(` gets further. With a name as the favorite and looking back, `f(a,);` gives only the cheaper deletion of `,`. The ticket says "favored repairs come first", but rule 2 in NOTES.md forbids that here.
2. **The checker has no limit for a whole file.** Its budget and its 10 seconds are for each search. The language has no comments, so 1,000 lines that each end in `// work out the new total here` take 33 s, and 4,000 take 111 s. Should it stop after some number of errors?
3. **With no limit on the budget, a hopeless search takes memory until it's canceled.** `f` and a hundred `(` took about 1 GB and 11 s for a budget of 20 million. README.md offers `1 << 56` for no limit, with no warning about memory.
4. **The checker takes a byte order mark for an error.** A correct file that starts with one exits with 1, and the token to delete is invisible in the message.

README.md or NOTES.md already gives the rest.

5. **Colliding fingerprints give a wrong answer with no error.** If `fingerprint` always returns `Some(0)`, as a stub might, `f(a b);` gets only "delete `b`", and `f((a;` gets `NoRepair`.
6. **Each search copies the rest of the input.** A million tokens with a `)` missing from each of 77,000 lines take 51 s.
7. **Finding a place to resume has no budget.** With `required` at `1 << 56` and a second error 40,000 tokens on, a run with a budget of 1,000 fed 200 million tokens in 15 s.
8. **Runs that are always canceled early never finish.** `f(a b);` before 400 correct tokens was unfinished after 10,000 runs that were each canceled at 700 tokens. At 900 it took two.
9. **A build with `--cancelable` leaks copies.** That happened in 41 of 200 runs that `Limits::time` stopped. The owner has already ruled that build out.
