//! Parses a whole file, and recovers from each error so as to find the next.
use crate::{copies::Copies, grammar::State, lexer::Kind, lexer::Token};
use std::error::Error;
use std::time::{Duration, Instant};
use stet_repair::{Options, Outcome, Search, Step, TokenCosts};

/// The index of a token that the parser rejected, and what the search made of it.
pub struct SyntaxError {
    pub position: usize,
    pub outcome: Outcome,
}

/// Punctuation is easily forgotten or doubled, so it's cheaper to edit than words are.
pub fn costs() -> [TokenCosts; Kind::ALL.len()] {
    Kind::ALL.map(|kind| match kind {
        Kind::Unknown => TokenCosts { insert: None, delete: 1 },
        Kind::Name | Kind::Number | Kind::Let | Kind::While => {
            TokenCosts { insert: Some(2), delete: 2 }
        }
        _ => TokenCosts { insert: Some(1), delete: 1 },
    })
}

/// The budget counts tokens and not time, and a deeply nested state is slow to copy.
const TIME_PER_ERROR: Duration = Duration::from_secs(10);

/// `budget` is for each error.
pub fn find_errors(tokens: &[Token], budget: usize) -> Result<Vec<SyntaxError>, Box<dyn Error>> {
    let numbers: Vec<u32> = tokens.iter().map(|token| token.kind as u32).collect();
    let (mut state, mut next, mut errors) = (State::start(), 0, Vec::new());
    while next <= tokens.len() {
        if state.feed(tokens.get(next).map(|token| token.kind)) {
            next += 1;
            continue;
        }

        let mut search = Search::new(&numbers[next..], &costs(), &Options::default())?;
        let started = Instant::now();
        let is_late = || Ok(started.elapsed() > TIME_PER_ERROR);
        let outcome = search.run(Copies::ORIGIN, budget, is_late, &mut Copies::of(&state))?;
        let consumed = match &outcome {
            Outcome::Repaired(repairs) => Some(apply(&repairs[0].steps, &mut state)),
            Outcome::OutOfBudget(resume_at) => *resume_at,
            Outcome::NoRepair | Outcome::Canceled => None,
        };
        errors.push(SyntaxError { position: next, outcome });
        let Some(consumed) = consumed else { break };
        next += consumed;
    }
    Ok(errors)
}

/// Takes a repair's steps, and returns how many tokens of the input they used.
fn apply(steps: &[Step], state: &mut State) -> usize {
    for step in steps {
        if let Step::Insert(token) | Step::Advance(token) = *step {
            assert!(state.feed(Some(Kind::from_number(token))), "a repair is always accepted");
        }
    }
    steps.iter().filter(|step| !matches!(step, Step::Insert(_))).count()
}
