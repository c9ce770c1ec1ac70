//! A syntax checker for a tiny language, which shows how to call the repair library.
pub mod copies;
pub mod grammar;
pub mod lexer;
pub mod messages;
pub mod recovery;

use std::error::Error;

/// Enough for several edits in one place.
pub const BUDGET: usize = 100_000;

/// Returns a message for each syntax error.
pub fn check(source: &str, budget: usize) -> Result<Vec<String>, Box<dyn Error>> {
    check_all(source, budget)
}

/// Returns a message for each syntax error, however many there are.
pub fn check_all(source: &str, budget: usize) -> Result<Vec<String>, Box<dyn Error>> {
    let tokens = lexer::lex(source);
    let errors = recovery::find_errors(&tokens, budget)?;
    Ok(errors.iter().map(|error| messages::describe(error, &tokens)).collect())
}

#[cfg(doctest)]
#[doc = include_str!("../../../README.md")]
struct ReadmeExample;
