//! What it costs to look back, with the sample checker's parser.
mod common;

use common::{at_error, NO_LIMIT};
use stet_repair::stet::{BoxError, Limits};
use stet_repair::{Outcome, Parser};
use tiny::{copies::Copies, BUDGET};

struct Counting<'a> {
    copies: Copies<'a>,
    has_fingerprints: bool,
    feeds: usize,
}

impl Parser for Counting<'_> {
    fn copy_state(&mut self, id: u64) -> Result<u64, BoxError> {
        self.copies.copy_state(id)
    }

    fn feed(&mut self, id: u64, token: Option<u32>) -> Result<bool, BoxError> {
        self.feeds += 1;
        self.copies.feed(id, token)
    }

    fn release(&mut self, id: u64) -> Result<(), BoxError> {
        self.copies.release(id)
    }

    fn fingerprint(&self, id: u64) -> Result<Option<u64>, BoxError> {
        Ok(self.copies.fingerprint(id)?.filter(|_| self.has_fingerprints))
    }
}

/// How many tokens a whole search feeds, if it looks `back` tokens back from the error in `source`.
fn feeds(source: &str, back: usize, has_fingerprints: bool) -> usize {
    let (mut search, state) = at_error(source, back);
    let mut parser = Counting { copies: Copies::of(&state), has_fingerprints, feeds: 0 };
    let outcome = search.run(Copies::ORIGIN, NO_LIMIT, || Ok(false), &mut parser);
    assert!(matches!(outcome, Ok(Outcome::Repaired(_))), "{outcome:?}");
    parser.feeds
}

#[test]
fn the_tokens_that_are_fed_are_as_the_readme_says() {
    let correct = "let x = f(a + 1, b) * 2;\n".repeat(100);
    let one = [(0, 500), (20, 1_400), (100, 10_000), (1_000, 770_000)];
    let four = [(0, 700), (20, 23_000), (100, 340_000)];
    for (unclosed, column) in [("let x = f(a + 1, b * 2", &one[..]), ("let x = ((((1", &four[..])] {
        for &(count, figure) in column {
            let fed = feeds(&format!("{correct}{unclosed};{correct}"), count, true);
            assert!(fed.abs_diff(figure) <= figure / 20, "{fed} for {count} before `{unclosed}`");
        }
    }
}

#[test]
fn the_tokens_between_a_far_edit_and_the_rejected_one_take_no_memory() {
    // A `(` fits before each of a thousand numbers, and none of those paths is merged.
    let sum = format!("let x = 1{});", " + 1".repeat(999));
    let fed = Limits::new().memory(10 << 20).run(|| feeds(&sum, 2_000, false));
    assert!(fed > 1_000_000);
}

/// Runs a search once, at the error in `source`.
fn run_once(source: &str, back: usize, budget: usize) -> Outcome {
    let (mut search, state) = at_error(source, back);
    search.run(Copies::ORIGIN, budget, || Ok(false), &mut Copies::of(&state)).unwrap()
}

#[test]
fn the_nearest_repairs_are_found_when_looking_back_a_million_tokens() {
    // Every move feeds a million tokens, so this budget is for about six.
    let source = "f();".repeat(250_000) + "f(a));";
    let Outcome::Repaired(repairs) = run_once(&source, 1_000_004, 7_000_000) else {
        panic!("there are repairs")
    };
    assert_eq!(repairs.iter().map(|repair| repair.back).collect::<Vec<_>>(), [0, 1, 1]);
}

#[test]
fn a_million_earlier_tokens_are_not_fed_again_for_each_place_to_resume() {
    let source = "f();".repeat(250_000) + &"$".repeat(1_000_000);
    assert_eq!(run_once(&source, 1_000_000, BUDGET), Outcome::OutOfBudget(Some(1_000_000)));
}
