//! Inputs of a million tokens, and searches that go deep.
mod common;

use common::{messages, numbers, state_after};
use std::time::{Duration, Instant};
use stet_repair::{Options, Outcome, Search, Step, TokenCosts};
use tiny::{check_all, copies::Copies, lexer::Kind, BUDGET};

#[test]
fn a_million_tokens_with_a_thousand_errors() {
    let block = "let x = f(a + 1, b) * 2;\n".repeat(71) + "let x = f(a + 1, b * 2;\n";
    let expected = (1..=1000).map(|n| n * 72).map(|line| {
        format!("{line}:23: unexpected `;`\n  try: insert `)`\n  try: at {line}:20, insert `)`")
    });
    assert_eq!(check_all(&block.repeat(1000), BUDGET).unwrap(), expected.collect::<Vec<_>>());
}

#[test]
fn a_correct_file_nested_a_million_deep_takes_no_longer_than_a_flat_one() {
    let time = |source: String| {
        let started = Instant::now();
        assert!(messages(&source).is_empty());
        started.elapsed()
    };
    let flat = time("while x { }".repeat(1_000_000));
    let nested = time("while x { ".repeat(1_000_000) + &"}".repeat(1_000_000));
    assert!(nested < 5 * flat + Duration::from_secs(2), "{nested:?} against {flat:?}");
}

#[test]
fn a_million_tokens_of_junk_are_skipped() {
    let source = format!("f();\n{}\ng();", "$".repeat(1_000_000));
    let expected = ["2:1: unexpected `$`\n  no repair found, so skipping to 3:1"];
    assert_eq!(messages(&source), expected);
}

#[test]
fn a_repair_of_a_thousand_steps_is_found_a_little_at_a_time() {
    let state = state_after(&numbers(&"while x {".repeat(1000)));
    let only_braces = Kind::ALL
        .map(|kind| TokenCosts { insert: (kind == Kind::CloseBrace).then_some(1), delete: 1 });

    let mut search = Search::new(&[], &only_braces, &Options::default()).unwrap();
    let mut outcomes = Vec::new();
    while !search.is_finished().unwrap() {
        outcomes.push(
            search.run(Copies::ORIGIN, 10_000, || Ok(false), &mut Copies::of(&state)).unwrap(),
        );
    }

    let Some(Outcome::Repaired(repairs)) = outcomes.pop() else { panic!("there's a repair") };
    assert_eq!(repairs[0].steps, vec![Step::Insert(Kind::CloseBrace as u32); 1000]);
    assert!(outcomes.len() > 10 && outcomes.iter().all(|each| *each == Outcome::OutOfBudget(None)));
}
