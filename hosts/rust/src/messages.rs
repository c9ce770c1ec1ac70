//! Puts syntax errors and their repairs into words.
use crate::{lexer::Kind, lexer::Token, recovery::SyntaxError};
use stet_repair::{Outcome, Repair, Step};

/// An error, and a line for each suggestion.
pub fn describe(error: &SyntaxError, tokens: &[Token]) -> String {
    let rest = &tokens[error.position..];
    let mut lines = vec![match rest.first() {
        Some(token) => format!("{}:{}: unexpected `{}`", token.line, token.column, token.text),
        None => "unexpected end of file".to_string(),
    }];
    match &error.outcome {
        Outcome::Repaired(repairs) => {
            lines.extend(repairs.iter().map(|repair| suggestion(repair, error.position, tokens)))
        }
        Outcome::OutOfBudget(Some(at)) if *at < rest.len() => lines.push(format!(
            "no repair found, so skipping to {}:{}",
            rest[*at].line, rest[*at].column
        )),
        _ => lines.push("no repair found, so the rest isn't checked".to_string()),
    }
    lines.join("\n  ")
}

fn suggestion(repair: &Repair, position: usize, tokens: &[Token]) -> String {
    let rest = &tokens[position - repair.back..];
    let edits = edits(&repair.steps, rest);
    match repair.back {
        0 => format!("try: {edits}"),
        _ => format!("try: at {}:{}, {edits}", rest[0].line, rest[0].column),
    }
}

fn edits(steps: &[Step], mut rest: &[Token]) -> String {
    let mut phrases = Vec::new();
    for step in steps {
        let verb = match *step {
            Step::Insert(token) => {
                phrases.push(format!("insert {}", name(Kind::from_number(token))));
                continue;
            }
            Step::Delete(_) => "delete",
            Step::Advance(_) => "keep",
        };
        phrases.push(format!("{verb} `{}`", rest[0].text));
        rest = &rest[1..];
    }
    phrases.join(", ")
}

fn name(kind: Kind) -> String {
    match kind.spelling() {
        Some(text) => format!("`{text}`"),
        None => format!("a {kind:?}").to_lowercase(),
    }
}
