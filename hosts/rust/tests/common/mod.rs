//! Helpers that several of the test files share.

// Each test file is a crate of its own, and uses only some of these.
#![allow(dead_code)]

pub mod command;
pub mod countdown;

use stet_repair::{Options, Search};
use tiny::lexer::{lex, Kind};
use tiny::{check, grammar::State, recovery::costs, BUDGET};

/// The largest count or budget that the library takes.
pub const NO_LIMIT: usize = 1 << 56;

/// What the checker says about `source`, with its usual budget.
pub fn messages(source: &str) -> Vec<String> {
    check(source, BUDGET).unwrap()
}

/// The library's number for each token of `source`.
pub fn numbers(source: &str) -> Vec<u32> {
    lex(source).iter().map(|token| token.kind as u32).collect()
}

/// The state of the sample's parser once it has accepted these tokens.
pub fn state_after(tokens: &[u32]) -> State {
    let mut state = State::start();
    assert!(tokens.iter().all(|&token| state.feed(Some(Kind::from_number(token)))));
    state
}

/// A search that looks `back` tokens back from the first error in `source`, and the state to run it
/// from. It has the sample's costs and the default options.
pub fn at_error(source: &str, back: usize) -> (Search, State) {
    let (tokens, mut ahead) = (numbers(source), State::start());
    let failure = tokens.iter().take_while(|&&t| ahead.feed(Some(Kind::from_number(t)))).count();
    let (accepted, rest) = tokens.split_at(failure);
    let (before, earlier) = accepted.split_at(failure - back);
    let search = Search::looking_back(earlier, rest, &costs(), &Options::default()).unwrap();
    (search, state_after(before))
}
