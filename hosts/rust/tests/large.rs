//! Inputs of a million tokens, and searches that go deep.
mod common;

use common::{at_error, messages, numbers, state_after, NO_LIMIT};
use std::time::{Duration, Instant};
use stet_repair::{stet, Options, Outcome, Search, Step, TokenCosts};
use tiny::{check_all, copies::Copies, grammar::State, lexer::Kind, recovery::costs, BUDGET};

#[test]
fn a_million_tokens_with_a_thousand_errors() {
    let block = "let x = f(a + 1, b) * 2;\n".repeat(71) + "let x = f(a + 1, b * 2;\n";
    let expected = (1..=1000).map(|n| n * 72).map(|line| {
        format!("{line}:23: unexpected `;`\n  try: insert `)`\n  try: at {line}:20, insert `)`")
    });
    assert_eq!(check_all(&block.repeat(1000), BUDGET).unwrap(), expected.collect::<Vec<_>>());
}

#[test]
fn a_correct_file_nested_a_million_deep_takes_no_longer_than_a_flat_one() {
    let time = |source: String| {
        let started = Instant::now();
        assert!(messages(&source).is_empty());
        started.elapsed()
    };
    let flat = time("while x { }".repeat(1_000_000));
    let nested = time("while x { ".repeat(1_000_000) + &"}".repeat(1_000_000));
    assert!(nested < 5 * flat + Duration::from_secs(2), "{nested:?} against {flat:?}");
}

#[test]
fn a_million_tokens_of_junk_are_skipped() {
    let source = format!("f();\n{}\ng();", "$".repeat(1_000_000));
    let expected = ["2:1: unexpected `$`\n  no repair found, so skipping to 3:1"];
    assert_eq!(messages(&source), expected);
}

#[test]
fn a_repair_of_a_thousand_steps_is_found_a_little_at_a_time() {
    let state = state_after(&numbers(&"while x {".repeat(1000)));
    let only_braces = Kind::ALL
        .map(|kind| TokenCosts { insert: (kind == Kind::CloseBrace).then_some(1), delete: 1 });

    let mut search = Search::new(&[], &only_braces, &Options::default()).unwrap();
    let mut outcomes = Vec::new();
    while !search.is_finished().unwrap() {
        outcomes.push(
            search.run(Copies::ORIGIN, 10_000, || Ok(false), &mut Copies::of(&state)).unwrap(),
        );
    }

    let Some(Outcome::Repaired(repairs)) = outcomes.pop() else { panic!("there's a repair") };
    assert_eq!(repairs[0].steps, vec![Step::Insert(Kind::CloseBrace as u32); 1000]);
    assert!(outcomes.len() > 10 && outcomes.iter().all(|each| *each == Outcome::OutOfBudget(None)));
}

/// Runs a search once, at the error in `source`.
fn run_once(source: &str, back: usize, budget: usize) -> Outcome {
    let (mut search, state) = at_error(source, back);
    search.run(Copies::ORIGIN, budget, || Ok(false), &mut Copies::of(&state)).unwrap()
}

#[test]
fn the_nearest_repairs_are_found_when_looking_back_a_million_tokens() {
    // Every move feeds a million tokens, so this budget is for about six.
    let source = "f();".repeat(250_000) + "f(a));";
    let Outcome::Repaired(repairs) = run_once(&source, 1_000_004, 7_000_000) else {
        panic!("there are repairs")
    };
    assert_eq!(repairs.iter().map(|repair| repair.back).collect::<Vec<_>>(), [0, 1, 1]);
}

#[test]
fn a_million_earlier_tokens_are_not_fed_again_for_each_place_to_resume() {
    let source = "f();".repeat(250_000) + &"$".repeat(1_000_000);
    assert_eq!(run_once(&source, 1_000_000, BUDGET), Outcome::OutOfBudget(Some(1_000_000)));
}

#[test]
fn the_largest_settings_work_and_impossible_ones_are_refused() {
    let options = Options {
        required: NO_LIMIT,
        lookahead: NO_LIMIT,
        max_repairs: NO_LIMIT,
        extra_cost: u32::MAX,
    };
    let dearest = Kind::ALL.map(|_| TokenCosts { insert: Some(u32::MAX), delete: u32::MAX });
    let mut search = Search::new(&[Kind::Unknown as u32; 2], &dearest, &options).unwrap();
    let outcome =
        search.run(Copies::ORIGIN, NO_LIMIT, || Ok(false), &mut Copies::of(&State::start()));
    let Ok(Outcome::Repaired(repairs)) = outcome else { panic!("there's a repair") };
    assert_eq!((repairs.len(), repairs[0].cost, repairs[0].reach), (1, 2 * i64::from(u32::MAX), 3));

    let free = [TokenCosts { insert: Some(0), delete: 1 }];
    assert!(matches!(Search::new(&[], &free, &options), Err(stet::Error::Call(_))));
    let nothing_required = Options { required: 0, ..options };
    assert!(matches!(Search::new(&[], &costs(), &nothing_required), Err(stet::Error::Call(_))));
    let unknown = Search::new(&[0, 99], &costs(), &options).unwrap_err();
    assert_eq!(unknown.to_string(), "token 1 is of kind 99, which has no costs");
}
