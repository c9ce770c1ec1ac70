//! Parses a whole file, and recovers from each error so as to find the next.
use crate::{copies::Copies, grammar::State, lexer::Kind, lexer::Token};
use std::error::Error;
use std::time::{Duration, Instant};
use stet_repair::{Options, Outcome, Search, Step, TokenCosts};

/// The index of a token that the parser rejected, and what the search made of it.
pub struct SyntaxError {
    pub position: usize,
    pub outcome: Outcome,
}

pub struct Findings {
    pub errors: Vec<SyntaxError>,
    /// The parser met one more error than the limit, and stopped there.
    pub has_more: bool,
}

/// Punctuation is easily forgotten or doubled, so it's cheaper to edit than words are.
pub fn costs() -> [TokenCosts; Kind::ALL.len()] {
    Kind::ALL.map(|kind| match kind {
        Kind::Unknown => TokenCosts { insert: None, delete: 1 },
        Kind::Name | Kind::Number | Kind::Let | Kind::While => {
            TokenCosts { insert: Some(2), delete: 2 }
        }
        _ => TokenCosts { insert: Some(1), delete: 1 },
    })
}

/// The budget counts tokens and not time, and a deeply nested state is slow to copy.
const TIME_PER_SEARCH: Duration = Duration::from_secs(10);

/// How many tokens before the rejected one a repair may start.
const LOOK_BACK: usize = 20;

/// Searches for the repairs of the first `limit` errors. `budget` is for each search.
pub fn find_errors(
    tokens: &[Token],
    budget: usize,
    limit: usize,
) -> Result<Findings, Box<dyn Error>> {
    let numbers: Vec<u32> = tokens.iter().map(|token| token.kind as u32).collect();
    let mut errors = Vec::new();

    // Looking back needs an older state, and a copy at every token would be slow in deep nesting.
    // So a second parser waits after the last edit or skip, and catches up when there's an error.
    let mut behind = Cursor { tokens, state: State::start(), next: 0 };
    while let Some(failed) = behind.clone().parse_to_error() {
        if errors.len() == limit {
            return Ok(Findings { errors, has_more: true });
        }

        let position = failed.next;
        behind.catch_up(position.saturating_sub(LOOK_BACK));
        let (earlier, rest) = (&numbers[behind.next..position], &numbers[position..]);
        let mut outcome = search(&behind.state, earlier, rest, budget)?;
        if !earlier.is_empty() && matches!(outcome, Outcome::OutOfBudget(_) | Outcome::Canceled) {
            outcome = search(&failed.state, &[], rest, budget)?;
        }

        let can_go_on = behind.recover(position, &outcome);
        errors.push(SyntaxError { position, outcome });
        if !can_go_on {
            break;
        }
    }
    Ok(Findings { errors, has_more: false })
}

/// `state` is from before the first of the `earlier` tokens.
fn search(
    state: &State,
    earlier: &[u32],
    rest: &[u32],
    budget: usize,
) -> Result<Outcome, Box<dyn Error>> {
    let mut search = Search::looking_back(earlier, rest, &costs(), &Options::default())?;
    let started = Instant::now();
    let is_late = || Ok(started.elapsed() > TIME_PER_SEARCH);
    Ok(search.run(Copies::ORIGIN, budget, is_late, &mut Copies::of(state))?)
}

/// A parser, and the index of the token that it's to be given next.
#[derive(Clone)]
struct Cursor<'a> {
    tokens: &'a [Token<'a>],
    state: State,
    next: usize,
}

impl Cursor<'_> {
    /// Stops before the token that's rejected, or returns `None` if the file is finished.
    fn parse_to_error(mut self) -> Option<Self> {
        while self.next <= self.tokens.len() {
            if !self.state.feed(self.tokens.get(self.next).map(|token| token.kind)) {
                return Some(self);
            }
            self.next += 1;
        }
        None
    }

    /// Parses as far as `position`, unless it's there already. There's no error on the way.
    fn catch_up(&mut self, position: usize) {
        while self.next < position {
            assert!(self.state.feed(Some(self.tokens[self.next].kind)), "it was accepted before");
            self.next += 1;
        }
    }

    /// Makes the first repair, or the skip, for the error at `position`, if there is one.
    fn recover(&mut self, position: usize, outcome: &Outcome) -> bool {
        match outcome {
            Outcome::Repaired(repairs) => {
                self.catch_up(position - repairs[0].back);
                self.next += apply(&repairs[0].steps, &mut self.state);
            }
            Outcome::OutOfBudget(Some(skip)) => {
                self.catch_up(position);
                self.next += skip;
            }
            Outcome::OutOfBudget(None) | Outcome::NoRepair | Outcome::Canceled => return false,
        }
        true
    }
}

/// Takes a repair's steps, and returns how many tokens of the input they used.
fn apply(steps: &[Step], state: &mut State) -> usize {
    for step in steps {
        if let Step::Insert(token) | Step::Advance(token) = *step {
            assert!(state.feed(Some(Kind::from_number(token))), "a repair is always accepted");
        }
    }
    steps.iter().filter(|step| !matches!(step, Step::Insert(_))).count()
}
