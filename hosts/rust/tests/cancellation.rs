//! `is_canceled` limits a run's time, even where the budget doesn't.
mod common;

use common::{countdown::Countdown, NO_LIMIT};
use stet_repair::{Options, Outcome, Search, TokenCosts};

const JUNK: u32 = 2;

/// Runs until `deadline` tokens have been fed, and returns the outcome and how many were.
fn run(search: &mut Search, length: u64, budget: usize, deadline: usize) -> (Outcome, usize) {
    let mut parser = Countdown { junk: Some(JUNK), ..Countdown::wanting(length) };
    let (feeds, mut fed_when_asked) = (parser.feeds.clone(), 0);
    let is_late = || {
        assert!(feeds.get() - fed_when_asked <= 64);
        fed_when_asked = feeds.get();
        Ok(feeds.get() >= deadline)
    };
    let outcome = search.run(0, budget, is_late, &mut parser).unwrap();
    assert!(feeds.get() - fed_when_asked <= 64);
    assert_eq!(parser.states, [length]);
    (outcome, feeds.get())
}

/// Checks that a deadline stops the search wherever it falls, and that nothing is lost by that.
fn assert_cancels(new_search: impl Fn() -> Search, length: u64, budget: usize) -> Outcome {
    let (expected, total) = run(&mut new_search(), length, budget, usize::MAX);
    assert!(total >= 2_000_000);
    for deadline in [1_000, total / 4, total * 3 / 4] {
        let mut search = new_search();
        let (outcome, feeds) = run(&mut search, length, budget, deadline);
        assert!(outcome == Outcome::Canceled && feeds < deadline + 64);
        assert!(!search.is_finished().unwrap());
        assert!(run(&mut search, length, budget, usize::MAX).0 == expected);
    }
    expected
}

#[test]
fn while_a_hundred_thousand_of_a_billion_ties_are_checked() {
    let options = Options { max_repairs: 100_000, ..Options::default() };
    let new_search = || Search::new(&[], &vec![TokenCosts::default(); 2], &options).unwrap();
    let Outcome::Repaired(repairs) = assert_cancels(new_search, 30, 2_000) else {
        panic!("there are repairs")
    };
    assert_eq!(repairs.len(), 100_000);
}

#[test]
fn while_a_million_tokens_are_parsed_for_the_lookahead_or_because_they_are_required() {
    let tokens = [vec![JUNK], vec![0; 1_000_000]].concat();
    let costs = vec![TokenCosts { insert: None, delete: 1 }; 3];
    for required in [3, NO_LIMIT] {
        let options = Options { required, lookahead: NO_LIMIT, ..Options::default() };
        let new_search = || Search::new(&tokens, &costs, &options).unwrap();
        let Outcome::Repaired(repairs) = assert_cancels(new_search, 1_000_000, 10) else {
            panic!("there's a repair")
        };
        assert_eq!((repairs.len(), repairs[0].cost, repairs[0].reach), (1, 1, 1_000_002));
    }
}
