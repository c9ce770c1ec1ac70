//! Puts syntax errors and their repairs into words.
use crate::{lexer::Kind, lexer::Token, recovery::SyntaxError};
use std::collections::HashSet;
use stet_repair::{Outcome, Repair, Step};

pub const TOO_MANY: &str = "too many errors, so the rest isn't checked";
const GAVE_UP: &str = "no repair found, so the rest isn't checked";

/// An error, and a line for each suggestion.
pub fn describe(error: &SyntaxError, tokens: &[Token]) -> String {
    let rest = &tokens[error.position..];
    let mut lines = vec![match rest.first() {
        Some(token) => format!("{}:{}: unexpected `{}`", token.line, token.column, token.text),
        None => "unexpected end of file".to_string(),
    }];
    match &error.outcome {
        Outcome::Repaired(repairs) => {
            let shown = distinct(repairs, error.position, tokens);
            lines.extend(shown.into_iter().map(|repair| suggestion(repair, error.position, tokens)))
        }
        Outcome::OutOfBudget(Some(skip)) => lines.push(match rest.get(*skip) {
            Some(next) => format!("no repair found, so skipping to {}:{}", next.line, next.column),
            // The place to resume is the end of the file, so every token that's left is skipped.
            None => GAVE_UP.to_string(),
        }),
        Outcome::OutOfBudget(None) | Outcome::NoRepair | Outcome::Canceled => {
            lines.push(GAVE_UP.to_string())
        }
    }
    lines.join("\n  ")
}

/// Leaves out each repair that gives the same text as one before it.
fn distinct<'a>(repairs: &'a [Repair], position: usize, tokens: &[Token]) -> Vec<&'a Repair> {
    // No repair changes anything outside this part of the file.
    let back = repairs.iter().map(|repair| repair.back).fold(0, usize::max);
    let ahead = repairs.iter().map(|repair| repair.steps.len()).fold(0, usize::max);
    let nearby = &tokens[position - back..tokens.len().min(position + ahead)];

    let mut seen = HashSet::new();
    repairs
        .iter()
        .filter(|each| seen.insert(repaired_tokens(nearby, back - each.back, &each.steps)))
        .collect()
}

/// The kind and text of each token, after steps that begin at `start`. An inserted name or number
/// has no text, so it differs from any that was written.
fn repaired_tokens<'a>(
    tokens: &[Token<'a>],
    start: usize,
    steps: &[Step],
) -> Vec<(Kind, Option<&'a str>)> {
    let mut written = tokens.iter().map(|token| (token.kind, Some(token.text)));
    let mut result: Vec<_> = written.by_ref().take(start).collect();
    for step in steps {
        match *step {
            Step::Insert(token) => {
                let kind = Kind::from_number(token);
                result.push((kind, kind.spelling()));
            }
            Step::Delete(_) => _ = written.next(),
            Step::Advance(_) => result.extend(written.next()),
        }
    }
    result.extend(written);
    result
}

fn suggestion(repair: &Repair, position: usize, tokens: &[Token]) -> String {
    let rest = &tokens[position - repair.back..];
    let wording = describe_steps(&repair.steps, rest);
    match repair.back {
        0 => format!("try: {wording}"),
        _ => format!("try: at {}:{}, {wording}", rest[0].line, rest[0].column),
    }
}

/// Words such as "delete `[`, keep `1`". `rest` begins where the steps do.
fn describe_steps(steps: &[Step], mut rest: &[Token]) -> String {
    let mut phrases = Vec::new();
    for step in steps {
        let verb = match *step {
            Step::Insert(token) => {
                phrases.push(format!("insert {}", name(Kind::from_number(token))));
                continue;
            }
            Step::Delete(_) => "delete",
            Step::Advance(_) => "keep",
        };
        phrases.push(format!("{verb} `{}`", rest[0].text));
        rest = &rest[1..];
    }
    phrases.join(", ")
}

fn name(kind: Kind) -> String {
    match kind.spelling() {
        Some(text) => format!("`{text}`"),
        None => format!("a {kind:?}").to_lowercase(),
    }
}
