//! A syntax checker for a tiny language, which shows how to call the repair library.
pub mod copies;
pub mod grammar;
pub mod lexer;
mod marks;
pub mod messages;
pub mod recovery;

use std::error::Error;

/// Enough for several edits in one place.
pub const BUDGET: usize = 100_000;

/// Nobody reads more, and each can take a whole search.
const MAX_ERRORS: usize = 100;

/// Returns a message for each syntax error up to `MAX_ERRORS`, and a last one if there are more.
pub fn check(source: &str, budget: usize) -> Result<Vec<String>, Box<dyn Error>> {
    check_up_to(source, budget, MAX_ERRORS)
}

/// Returns a message for each syntax error, however many there are. This is only for the tests,
/// which compare `check` with it and run it on large files. The command never calls it.
#[doc(hidden)]
pub fn check_all(source: &str, budget: usize) -> Result<Vec<String>, Box<dyn Error>> {
    check_up_to(source, budget, usize::MAX)
}

fn check_up_to(source: &str, budget: usize, limit: usize) -> Result<Vec<String>, Box<dyn Error>> {
    let tokens = lexer::lex(source);
    let found = recovery::find_errors(&tokens, budget, limit)?;
    let described = found.errors.iter().map(|error| messages::describe(error, &tokens));
    Ok(described.chain(found.has_more.then(|| messages::TOO_MANY.to_string())).collect())
}

#[cfg(doctest)]
#[doc = include_str!("../../../README.md")]
struct ReadmeExamples;
