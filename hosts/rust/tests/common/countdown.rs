//! A parser that's as simple as can be, for searches that are as large as a test likes.
use std::{cell::Cell, rc::Rc};
use stet_repair::{stet::BoxError, Parser};

/// Wants a number of tokens, and then the end of the input. A state is how many are still missing.
pub struct Countdown {
    /// The state that's lent has the id 0, and the copies are a stack above it.
    pub states: Vec<u64>,
    /// The one kind of token that's never accepted, if there is one.
    pub junk: Option<u32>,
    pub has_fingerprints: bool,
    /// How many tokens have been fed. It's shared, so that `is_canceled` can read it during a run.
    pub feeds: Rc<Cell<usize>>,
}

impl Countdown {
    pub fn wanting(missing: u64) -> Self {
        Countdown {
            states: vec![missing],
            junk: None,
            has_fingerprints: true,
            feeds: Rc::default(),
        }
    }
}

impl Parser for Countdown {
    fn copy_state(&mut self, id: u64) -> Result<u64, BoxError> {
        self.states.push(self.states[id as usize]);
        Ok(self.states.len() as u64 - 1)
    }

    fn feed(&mut self, id: u64, token: Option<u32>) -> Result<bool, BoxError> {
        self.feeds.set(self.feeds.get() + 1);
        let missing = self.states[id as usize];
        self.states[id as usize] = missing.saturating_sub(1);
        Ok(if token.is_some() { missing > 0 && token != self.junk } else { missing == 0 })
    }

    fn release(&mut self, id: u64) -> Result<(), BoxError> {
        self.states.pop();
        assert_eq!(id, self.states.len() as u64);
        Ok(())
    }

    fn fingerprint(&self, id: u64) -> Result<Option<u64>, BoxError> {
        Ok(self.has_fingerprints.then_some(self.states[id as usize]))
    }
}
