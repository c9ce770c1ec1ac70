# repair

This library helps a parser that's written in Rust give better messages than "unexpected token". When your parser rejects a token, the library finds the cheapest insertions and deletions that let it go on. You can then suggest "try: insert `;`", make that repair, and look for the next error.

Your parser keeps its own grammar. It only has to let the library copy a state, feed a token to the copy, and release it.

## Find the repairs for an error
Build the crate, and add `stet_repair = { path = "dist/rust" }` to your dependencies.

```sh
stet build --lib rust repair.stet -o dist/rust
```

Number your kinds of token from 0, and say what it costs to insert and to delete each. Then give the library the rest of the input, and the id of your state from just before the rejected token. This is a whole program, with a parser of balanced parentheses.

```rust
use std::collections::HashMap;
use stet_repair::{stet::BoxError, Options, Outcome, Parser, Search, Step, TokenCosts};

const OPEN: u32 = 0;
const CLOSE: u32 = 1;

/// A parser of balanced parentheses. A state is just the number that are open.
struct Parentheses { states: HashMap<u64, u64>, last_id: u64 }

impl Parser for Parentheses {
    fn copy_state(&mut self, id: u64) -> Result<u64, BoxError> {
        self.last_id += 1;
        self.states.insert(self.last_id, self.states[&id]);
        Ok(self.last_id)
    }

    fn feed(&mut self, id: u64, token: Option<u32>) -> Result<bool, BoxError> {
        let depth = self.states.get_mut(&id).ok_or("no such state")?;
        match token {
            Some(OPEN) => *depth += 1,
            Some(CLOSE) if *depth > 0 => *depth -= 1,
            Some(_) => return Ok(false),
            None => return Ok(*depth == 0), // The end of the input.
        }
        Ok(true)
    }

    fn release(&mut self, id: u64) -> Result<(), BoxError> {
        self.states.remove(&id);
        Ok(())
    }

    // A hash of the whole state. `None` works too, but then nothing is merged.
    fn fingerprint(&self, id: u64) -> Result<Option<u64>, BoxError> {
        Ok(Some(self.states[&id]))
    }
}

fn main() -> Result<(), Box<dyn std::error::Error>> {
    // Parsing "())(" failed at the third token. State 0 is the one from just before that.
    let mut parser = Parentheses { states: HashMap::from([(0, 0)]), last_id: 0 };
    let rest = [CLOSE, OPEN];

    // Every edit costs 1, except that deleting ")" costs 2.
    let costs = [TokenCosts::default(), TokenCosts { insert: Some(1), delete: 2 }];
    let mut search = Search::new(&rest, &costs, &Options::default())?;

    let (state, budget, is_canceled) = (0, 100_000, || Ok(false));
    match search.run(state, budget, is_canceled, &mut parser)? {
        Outcome::Repaired(repairs) => {
            // The best repair inserts "(", keeps ")" and deletes "(", which gives "()()".
            use Step::*;
            assert_eq!(repairs[0].steps, [Insert(OPEN), Advance(CLOSE), Delete(OPEN)]);
            println!("try: {:?}", repairs[0].steps);
        }
        Outcome::OutOfBudget(Some(skip)) => println!("skip {skip} tokens, and parse on"),
        Outcome::OutOfBudget(None) | Outcome::NoRepair | Outcome::Canceled => println!("give up"),
    }
    Ok(())
}
```

It prints `try: [Insert(0), Advance(1), Delete(0)]`.

The repairs come best first. A cheaper one always comes before a costlier one. At the same cost, the one with the higher `reach` comes first, which is how far past the rejected token parsing then gets.

The budget is how many tokens the search may feed or delete. If it runs out with no repair, you're told how many tokens to skip, from the rejected one on, for parsing to resume. Until `search.is_finished()`, you can also run the search again from an equal state, and it continues where it stopped. To stop a run early, return `Ok(true)` from `is_canceled`. It then returns `Canceled`, and you can still carry on later.

| Option | Default | What it sets |
|-|-|-|
| `required` | 3 | How many tokens the parser has to accept after a repair's last edit, unless it finishes |
| `lookahead` | 250 | How far past the rejected token to parse when comparing repairs |
| `max_repairs` | 3 | The most repairs to return |
| `extra_cost` | 1 | How much more than the cheapest another repair may cost. It's only shown if it gets further than every cheaper one |

## Try the sample checker
hosts/rust/ is a syntax checker for a tiny language, and its src/copies.rs and src/recovery.rs are the parts to copy. It reports a file's first 100 errors, and says so if there are more.

```sh
cargo run --quiet --manifest-path hosts/rust/Cargo.toml -- hosts/rust/samples/mistakes.tiny
```
```text
2:1: unexpected `let`
  try: insert `;`
2:31: unexpected `;`
  try: insert `)`
  try: at 2:23, insert `)`
  try: at 2:19, insert `)`
4:15: unexpected `area`
  try: insert `,`
  try: insert `+`
  try: insert `*`
5:7: unexpected `=`
  try: insert a name
  try: at 5:3, insert `}`, keep `let`, insert a name
unexpected end of file
  try: insert `}`
```

The next two examples use its parser. To run them, add `tiny = { path = "hosts/rust" }` to your dependencies too.

## Look back
A parser often notices a slip late. In `x = 1;` the `let` is missing, but it's `=` that's rejected. To find such repairs, also give the search some earlier tokens, and run it with your state from before the first of them. About 20 is a good start.

```rust
use stet_repair::{Options, Outcome, Search, Step};
use tiny::{copies::Copies, grammar::State, lexer::Kind::*, recovery::costs};

fn main() -> Result<(), Box<dyn std::error::Error>> {
    let earlier = [Name as u32];
    let rest = [Equals as u32, Number as u32, Semicolon as u32];
    let mut search = Search::looking_back(&earlier, &rest, &costs(), &Options::default())?;

    let state = State::start(); // This is from before `x`.
    let outcome = search.run(Copies::ORIGIN, 100_000, || Ok(false), &mut Copies::of(&state))?;
    let Outcome::Repaired(repairs) = outcome else { panic!("there's a repair") };
    assert_eq!(repairs[0].steps, [Step::Insert(Let as u32)]);
    assert_eq!(repairs[0].back, 1);
    Ok(())
}
```

A repair's `back` says how many tokens before the rejected one its steps begin. Of repairs that tie, the one that starts nearer comes first. A `reach` and a place to resume still count from the rejected token, and you still resume from your state just before it.

You needn't copy your state at every token. The sample's src/recovery.rs has a second parser that waits behind, and catches up when there's an error.

## Name your favorites
Dozens of repairs can fit one error, and the likely one may be left out. So you can name the kinds of token that your users forget, the best first. For `f(a b);` the three repairs insert `,`, `+` and `*`, until `<` is a favorite.

```rust
use stet_repair::{Options, Outcome, Search, Step};
use tiny::{copies::Copies, grammar::State, lexer::Kind::*, recovery::costs};

fn main() -> Result<(), Box<dyn std::error::Error>> {
    let mut state = State::start();
    assert!([Name, OpenParen, Name].into_iter().all(|kind| state.feed(Some(kind))));
    let rest = [Name as u32, CloseParen as u32, Semicolon as u32];
    let mut search = Search::new(&rest, &costs(), &Options::default())?;
    search.set_favorites(&[Less as u32])?;

    let outcome = search.run(Copies::ORIGIN, 100_000, || Ok(false), &mut Copies::of(&state))?;
    let Outcome::Repaired(repairs) = outcome else { panic!("there are repairs") };
    let steps: Vec<_> = repairs.into_iter().map(|repair| repair.steps).collect();
    assert_eq!(steps, [Less, Comma, Plus].map(|kind| [Step::Insert(kind as u32)]));
    Ok(())
}
```

A repair is favored if its first step inserts a favorite, wherever it starts. Of the repairs that have the same cost and reach, the favored ones come first, in the order of their favorites, and even before those that start nearer. `max_repairs` applies after that, so they can push others off the list. Favorites only settle ties, so give one an `insert` cost that's no higher than those of the edits that it should beat.

Another call replaces the list, even between runs. A kind that's listed twice has its first place, and one whose `insert` is `None` has no effect. One that has no costs is refused with `UnknownFavorite`, which gives the kind.

## What's proved, and what's only tested
**These are checked on every call.** It's proved that the checks can't be skipped, but only tested that the search passes them.
- Every repair works. It's replayed on a fresh copy of your state, and its steps have to fit the input. The copy has to accept everything up to the last edit, any tokens left before the rejected one, and then the required tokens or the end of the input.
- A place to resume works. A copy has to accept the earlier tokens, and then the required tokens from that place, or the end of the input.
- No repair inserts a token whose `insert` is `None`.

**These are proved,** for one call of `run` or `set_favorites`, whatever your callbacks answer.
- A repair's cost is the sum of your costs for its edits. Its `reach` is where its replay had a token rejected or finished the input, or the `lookahead` if that's nearer.
- There are at most `max_repairs` repairs. They're in order of cost, then of reach, and then of favorites.
- Each copy is released exactly once, and isn't used after that. Your own state is only copied. This covers a run that returns any outcome, including `Canceled`, or fails with `InconsistentParser`.
- Once a run has fed as many tokens as its budget, earlier ones included, the search begins no new move. This doesn't limit the total.
- The search merges two of its paths only if it recorded the same point in the input, and the same fingerprint, for both.
- After `Canceled` or `OutOfBudget` the search isn't finished, and after `NoRepair` it is.
- `set_favorites` fails just when a favorite has no costs, and then changes nothing. Otherwise it changes only the favorites. It never calls your parser.

**The rest is only tested.** A search that never found anything would satisfy the proofs.
- The search finds the best repairs, and orders the remaining ties the same way with or without fingerprints. `NoRepair` is right, and the place to resume is the first that works. These are compared on random grammars with a slow model, which tries every sequence of steps whose edits are near enough together. It goes up to a cost of 4 on short inputs, and 2 on inputs of 400 tokens or with 24 earlier ones.
- Favorites only reorder the repairs, and change no place to resume. When both searches finish, looking back never makes the first repair costlier, or get less far at the same cost.
- A move is small. It's one deletion, or the insertions of one cost at one place, with the parsing before and after. Deletions count toward the budget, and insertions stop when it's used up.
- The search records the right points and fingerprints, and merging never makes it feed more. Nothing costlier is tried once there are `max_repairs` repairs. Time and memory stay in proportion to the tokens that are fed.
- `is_canceled` is asked at least once for every 64 tokens that are fed, and while repairs are listed, and is obeyed at once. A search ends the same way if it's canceled or run a little at a time.
- At most two copies are alive at once. Each is also released exactly once when a callback fails or panics, or a memory limit is reached.
- The sample checker and the examples on this page work as shown.

## Limits and warnings
- **Memory grows with the budget, and with no limit on the repairs the budget doesn't bound it.** On a budget of 100,000, the sample's parser gets 4 million repairs for `f(1 1 1 1 1 1 1 1 1 1 1 1);`, in 2.5 GB.
- **For no limit, set a count or the budget to `1 << 56`.** Anything larger, such as `usize::MAX`, is refused.
- **The budget doesn't limit time.** For that, test a deadline in `is_canceled`. The edit that uses up the budget is seen through, as far as the `lookahead` or the `required` tokens, and each repair is then replayed that far. Finding a place to resume has no budget, and feeds up to `required` tokens for each position that it tries. So with large options, a run can feed far more than its budget.
- **Runs that are always canceled early may never finish,** so to work a little at a time, use a small budget. An interrupted replay or look ahead starts over, and every run checks all of its repairs again. With the default options that's about 750 tokens, and the earlier tokens once more for each repair.
- **An error ends a search.** If a callback returns an error or panics, even `is_canceled`, or if `stet::Limits` stops the run, the `Search` is lost. Later calls fail with `ErrorKind::HandleClosed`, so start again with a new one. After `InconsistentParser`, every later run fails the same way.
- **Don't build with `--cancelable`.** It adds `time` and `stop_when` to `stet::Limits`, and a run that they stop can leave one copy unreleased. `is_canceled` never does.
- **Different states need different fingerprints.** If two have the same one, repairs may be missed, or the run may fail with `InconsistentParser`. You won't be given a repair that doesn't work.
- **A repair's edits have to be near each other,** with fewer than `required` accepted tokens between one and the next. The count starts again at the rejected token, so a repair may edit there or just after it, however far back its previous edit was. `f(a, b) < $ 2 { g(); }` gets one repair that inserts `while` and deletes `$`. But two edits that are further apart among the earlier tokens aren't tried, even if they'd be the cheapest repair.
- **Each search copies the rest of the input.** Without its limit of 100 errors, the sample checker takes 0.6 s for a million tokens with a thousand errors, and 9 s with ten thousand. Without looking back, it would take 0.4 s and 3 s. Using up a budget of 100,000 takes it about 20 ms, and more if the state is deep.
- **Each run goes over all the ties that were found so far.** A thousand short runs over half a million unmerged ties take 13 s.

### When you look back
- **Your state has to accept the earlier tokens.** If it rejects one, the run fails with `InconsistentParser`, whatever its budget.
- **Even the smallest budget feeds them all,** once to start the search and once to find a place to resume. A million take 0.3 s and under 300 MB, and `is_canceled` isn't asked for about 0.1 s of that.
- **A budget that was enough may not be now.** Every cheaper edit is tried at every place before a costlier one, though the nearest places go first. After `OutOfBudget` you can search again without looking back, as the sample checker does.
- **The work grows with the square of their number,** since each is another place to edit, and each move feeds them again up to its own place. All of that counts toward the budget. The table has the tokens fed and the time for a whole search with the sample's parser.

| Earlier tokens | One `)` is missing | Four are missing |
|-|-|-|
| 0 | 500, in 0.2 ms | 700, in 0.2 ms |
| 20 | 1,400, in 0.3 ms | 23,000, in 5 ms |
| 100 | 10,000, in 1 ms | 340,000, in 35 ms |
| 1,000 | 770,000, in 50 ms | over 10 million |

## Release it
`stet build` is for trying things, and leaves the claims unproved. To ship the library, make a release, which proves them, runs the Stet tests, and writes the same crate. The first one takes a few minutes.

```sh
stet release --lib rust repair.stet -o dist/rust
```

`stet test --scripts` runs the Stet tests and the Rust ones. A release can fail where those and `stet prove` pass, so after a change, commit it and run slow/release.sh. That releases a clean clone, and runs the Rust tests against it.
