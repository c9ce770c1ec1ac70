# repair

A library that finds the smallest repairs for a syntax error, for a parser written in Rust. Your parser keeps its grammar, and offers a few callbacks. From the point of failure, or from some tokens before it, the library tries insertions, deletions and ordinary advances in order of cost, and merges searches that reach the same state. It returns a few ranked repairs, or a place to resume if its budget runs out.

## Try it
hosts/rust/ is a syntax checker for a tiny language. Its src/copies.rs and src/recovery.rs are the parts to copy. It reports a file's first 100 errors, and says so if there are more.

```sh
stet build --lib rust repair.stet -o dist/rust
cargo run --quiet --manifest-path hosts/rust/Cargo.toml -- hosts/rust/samples/mistakes.tiny
```
```text
2:1: unexpected `let`
  try: insert `;`
2:31: unexpected `;`
  try: insert `)`
  try: at 2:23, insert `)`
  try: at 2:19, insert `)`
4:15: unexpected `area`
  try: insert `,`
  try: insert `+`
  try: insert `*`
5:7: unexpected `=`
  try: insert a name
  try: at 5:3, insert `}`, keep `let`, insert a name
unexpected end of file
  try: insert `}`
```

## Release it
`stet build` is for trying things, and leaves the claims unproved. To ship the library, make a release, which proves them, runs the Stet tests, and writes the same crate. The first one takes a few minutes.

```sh
stet release --lib rust repair.stet -o dist/rust
```

A release can fail where `stet prove` passes, so after a change, commit it and run slow/release.sh. That releases a clean clone, and runs the Rust tests against it.

## Call it
Build or release it as above, and add `stet_repair = { path = "dist/rust" }` to your dependencies. Number your kinds of token from 0, and give your states ids.

```rust
use std::collections::HashMap;
use stet_repair::{stet::BoxError, Options, Outcome, Parser, Search, Step, TokenCosts};

const OPEN: u32 = 0;
const CLOSE: u32 = 1;

/// A parser of balanced parentheses. A state is just the number that are open.
struct Parentheses { states: HashMap<u64, u64>, last_id: u64 }

impl Parser for Parentheses {
    fn copy_state(&mut self, id: u64) -> Result<u64, BoxError> {
        self.last_id += 1;
        self.states.insert(self.last_id, self.states[&id]);
        Ok(self.last_id)
    }

    fn feed(&mut self, id: u64, token: Option<u32>) -> Result<bool, BoxError> {
        let depth = self.states.get_mut(&id).ok_or("no such state")?;
        match token {
            Some(OPEN) => *depth += 1,
            Some(CLOSE) if *depth > 0 => *depth -= 1,
            Some(_) => return Ok(false),
            None => return Ok(*depth == 0), // The end of the input.
        }
        Ok(true)
    }

    fn release(&mut self, id: u64) -> Result<(), BoxError> {
        self.states.remove(&id);
        Ok(())
    }

    // A hash of the whole state. `None` works too, but then nothing is merged.
    fn fingerprint(&self, id: u64) -> Result<Option<u64>, BoxError> {
        Ok(Some(self.states[&id]))
    }
}

fn main() -> Result<(), Box<dyn std::error::Error>> {
    // Parsing "())(" failed at the third token. State 0 is the one from just before that.
    let mut parser = Parentheses { states: HashMap::from([(0, 0)]), last_id: 0 };
    let costs = [TokenCosts::default(), TokenCosts { insert: Some(1), delete: 2 }];
    let mut search = Search::new(&[CLOSE, OPEN], &costs, &Options::default())?;

    let is_canceled = || Ok(false);
    match search.run(0, 100_000, is_canceled, &mut parser)? {
        Outcome::Repaired(repairs) => {
            use Step::*;
            assert_eq!(repairs[0].steps, [Insert(OPEN), Advance(CLOSE), Delete(OPEN)]);
        }
        Outcome::OutOfBudget(Some(skip)) => println!("skip {skip} tokens, and parse on"),
        Outcome::OutOfBudget(None) | Outcome::NoRepair | Outcome::Canceled => println!("give up"),
    }

    // To look back, give the tokens before the rejected one too, and the state from before those.
    // Here "(()" ended too soon, and state 0 is the one from before the first "(".
    let (earlier, rest) = ([OPEN, OPEN, CLOSE], []);
    let mut search = Search::looking_back(&earlier, &rest, &costs, &Options::default())?;
    let Outcome::Repaired(repairs) = search.run(0, 100_000, is_canceled, &mut parser)? else {
        panic!("there are repairs")
    };

    // To make a repair, parse all but the last `back` of the earlier tokens, and take its steps.
    let starts: Vec<_> = repairs.iter().map(|repair| (repair.back, &repair.steps[0])).collect();
    let (close, unopen) = (Step::Insert(CLOSE), Step::Delete(OPEN));
    assert_eq!(starts, [(0, &close), (1, &close), (2, &unopen)]);

    // Name the kinds that your users forget, the best first, to put those repairs ahead of others.
    let mut search = Search::looking_back(&earlier, &rest, &costs, &Options::default())?;
    search.set_favorites(&[CLOSE])?;
    let Outcome::Repaired(repairs) = search.run(0, 100_000, is_canceled, &mut parser)? else {
        panic!("there are repairs")
    };
    let starts: Vec<_> = repairs.iter().map(|repair| (repair.back, &repair.steps[0])).collect();
    assert_eq!(starts, [(0, &close), (1, &close), (2, &close)]);
    Ok(())
}
```

| Option | Default | What it sets |
|-|-|-|
| `required` | 3 | How many tokens the parser has to accept after a repair's last edit, unless it finishes |
| `lookahead` | 250 | How far past the failure to parse when comparing repairs |
| `max_repairs` | 3 | The most repairs to return |
| `extra_cost` | 1 | How much more than the cheapest another repair may cost. It's only shown if it gets further than every cheaper one |

For no limit, set a count or the budget to `1 << 56`. Anything larger, such as `usize::MAX`, is refused.

- **Ranking.** Cheaper repairs come first, then those that get further, then favored ones, and then those that start nearer the rejected token. A `reach` and a place to resume count from that token.
- **The budget** is how many tokens the search may feed or delete. The edit that uses it up is seen through, as far as the `lookahead` or the `required` tokens. Checking the repairs comes on top, which replays each of them that far, and so does finding a place to resume, which feeds any earlier tokens once, and at most `required` tokens for each position that it tries. So with large options a run can feed far more than its budget. For a limit on time, test a deadline in `is_canceled`.
- **Canceling.** `is_canceled` is asked at least once for every 64 tokens that are fed, whatever they're fed for, and also while repairs are listed. Once it says yes, the run only releases its copies and returns `Canceled`, and the search isn't finished.
- **Carrying on.** Until `search.is_finished()`, you can run it again from an equal state, even after a cancellation, and it continues where it stopped. No copy is kept between runs, so a replay or a look ahead that was interrupted starts over. Every run also checks all of its repairs again, which is about 750 tokens with the default options, and the earlier tokens once more for each repair. Runs that are all canceled sooner than that takes may never finish, so to work a little at a time, use a small budget.
- **Errors end a search.** If a callback returns an error or panics, or a limit that you set with `stet::Limits` stops the run, the `Search` is lost. Later calls on it fail with `ErrorKind::HandleClosed` ("the handle was lost"), so start again with `Search::new`. That goes for `is_canceled` too, so stop a run with `Ok(true)` and not with an error. After `InconsistentParser`, every later run fails the same way.
- **Copies.** At most two are alive at once, and none after `run` ends, even if a callback returns an error or panics.
- **Don't build with `--cancelable`.** That adds `time` and `stop_when` to `stet::Limits`, and a run that they stop can leave one copy unreleased. Test your deadline or your flag in `is_canceled`, which never does.
- **Fingerprints.** If two different states have the same one, repairs may be missed, or the run may fail with `InconsistentParser`. You won't be given one that doesn't work.
- **Speed.** With the sample checker, using up a budget of 100,000 takes about 20 ms, and more if the state is deep. If its limit of 100 errors is lifted, a million tokens with a thousand errors take 0.6 s, and with ten thousand 9 s. Without looking back, those would take 0.4 s and 3 s, mostly because each search copies the rest of the input. Each run goes over all the ties that were found so far, so a thousand short runs over half a million unmerged ties take 13 s.

## Look back
A parser often notices a slip late. In `x = 1;` the `let` is missing, but it's `=` that's rejected. `Search::looking_back` takes any number of earlier tokens, as in the example above, and each repair's `back` says how many tokens before the rejected one its steps begin.

- **Keep an older state.** Run the search with your state from before the first earlier token. If the parser rejects one of them from there, the run fails with `InconsistentParser`. You needn't copy your state at every token: hosts/rust/src/recovery.rs has a second parser that waits behind, and catches up when there's an error.
- **Edits have to be near each other,** with fewer than `required` accepted tokens between one and the next. That count starts again at the rejected token, so a repair may edit there, or fewer than `required` tokens on, however far back its previous edit was. `f(a, b) < $ 2 { g(); }` gets one repair that inserts `while` and deletes `$`. But two edits among the earlier tokens that are further apart aren't tried, even if they'd be the cheapest repair.
- **A place to resume** is still for the state just before the rejected token.
- **It costs budget.** Each earlier token is another place to edit, and each move feeds the earlier tokens again up to its own place, so the work grows with the square of their number. About 20 is a good start. The table has the tokens fed and the time for a whole search with the sample checker's parser.

| Earlier tokens | One `)` is missing | Four are missing |
|-|-|-|
| 0 | 500, in 0.2 ms | 700, in 0.2 ms |
| 20 | 1,400, in 0.3 ms | 23,000, in 5 ms |
| 100 | 10,000, in 1 ms | 340,000, in 35 ms |
| 1,000 | 770,000, in 50 ms | over 10 million |

- **A budget that was enough may not be now.** Every cheaper edit is tried at every place before a costlier one, though the nearest places go first. After `OutOfBudget` you can search again with `Search::new`, as the sample checker does.
- **Even the smallest budget feeds them all,** once to start the search and once to find a place to resume. A million take 0.3 s and under 300 MB, and `is_canceled` isn't asked for about 0.1 s of that.

## Name your favorites
Dozens of repairs can fit one error, and the likely one may be left out. `search.set_favorites` takes the kinds of token that your users forget, the best first, as in the example above. A search has none until you call it. Here's what the sample checker's parser gets for `f(a b);`.

| Favorites | The three repairs insert |
|-|-|
| none | `,` `+` `*` |
| `<` | `<` `,` `+` |
| `<` `*` | `<` `*` `,` |

- **A repair is favored if its first step inserts a favorite,** wherever it starts. Its later steps don't count, and nor does deleting a favorite.
- **Favorites only settle ties.** Of the repairs that have the same cost and reach, the favored ones come first, in the order of their favorites. One that's cheaper, or gets further, still comes before them. So give a favorite an `insert` cost that's no higher than those of the edits that it should beat.
- **`max_repairs` applies after that,** so a favored repair can push another off the list. The search itself is the same, and so are each repair's cost and reach, and the place to resume.
- **The list.** A kind that's listed twice has its first place, and one whose `insert` is `None` has no effect. One that has no costs is refused with `UnknownFavorite`, which gives the kind, and the search is left as it was. Another call replaces the list, even between runs.

## How far you can trust it
**Checked on every call.** It's proved that these checks can't be skipped, but only tested that the search passes them.
- **A repair works.** Before `run` returns one, it replays it on a fresh copy of your state. The steps have to fit the input. The copy has to accept everything up to the last edit, any tokens left before the rejected one, and then the required tokens or the end of the input.
- **A place to resume works.** A copy has to accept all of the earlier tokens, and then the required tokens from that place, or the end of the input.
- **No repair inserts a token whose `insert` is `None`.** The run would fail first.

**Proved.** The proofs are about one call of `run` or `set_favorites`, and take your callbacks' answers as they come. They cover the repairs that you're given. That the right ones were found, and the right ones left out, is only tested.
- A repair's cost is the sum of your costs for its edits.
- A repair's `reach` is where its replay had a token rejected, or finished the input, or else the `lookahead` if that's nearer.
- Cheaper repairs come first, and then those with a higher `reach`. Of those that tie on both, the favored ones come first, in the order that you listed their favorites. The order of the rest is only tested.
- There are at most `max_repairs` repairs.
- `set_favorites` fails just when a favorite has no costs, and then changes nothing. Otherwise it changes only the favorites. It never calls your parser.
- Each copy is released exactly once, and isn't used after that. Your own state is only copied. This is proved for a run that returns an outcome, including `Canceled`, or fails with `InconsistentParser`. The cleanup after a callback's error, a panic or a memory limit is only tested.
- Once a run has fed as many tokens as its budget, earlier ones included, the search begins no new move. This doesn't limit the total. The move that's under way goes on, and checking the repairs or finding a place to resume comes on top. That a move is small is only tested.
- Two paths of the search are merged only if it recorded the same point in the input, and the same 64-bit fingerprint, for both. That it records the right ones is only tested.
- After `Canceled` or `OutOfBudget` the search isn't finished, and after `NoRepair` it is.

**Only tested.** A search that never found anything would satisfy the proofs.
- The search finds the best repairs, in the same order with or without merging, `NoRepair` is right, and the place to resume is the first that works. These are compared with a model that tries every sequence of steps whose edits are near enough together, on random grammars: up to a cost of 4 on short inputs, and up to 2 on inputs of up to 400 tokens, with up to 10 required. Looking back is compared up to a cost of 3 with 5 earlier tokens, and up to 2 with 24. Examples cover larger costs, counts and distances.
- Favorites only reorder. With no limit, a finished search gives the same repairs with them as without. With one, it gives the start of that whole list, with or without fingerprints, and however it's split into runs. They change no place to resume. The random grammars have up to three favorites, and one example has a million.
- When both searches finish, looking back never makes the first repair costlier, or get less far at the same cost. An earlier token that's rejected always fails the run.
- Merging never makes a whole search feed more, and nothing costlier is tried once there are `max_repairs`. Time and memory stay in proportion to the tokens that are fed, with up to 250,000 repairs.
- A move is one deletion, or the insertions of one cost at one place, with the parsing before and after. The first move only parses, through all of the earlier tokens. Deletions count toward the budget, and a move's insertions stop when it's used up.
- `is_canceled` is asked at least once for every 64 tokens, and is obeyed at once. A search ends the same way when it's run a little at a time, or canceled at any step.
- No more than two copies are alive. Each is released exactly once when a callback fails or panics, or a memory limit is reached, and the search is then lost.
- The Rust checker. test/hosts.sh builds the library and runs its tests, including the example above.
