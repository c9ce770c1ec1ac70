//! The callbacks through which the library uses the parser.
use crate::{grammar::State, lexer::Kind};
use std::hash::{DefaultHasher, Hash, Hasher};
use stet_repair::{stet::BoxError, Parser};

/// Lends the library a parser state, and keeps the copies that it makes.
pub struct Copies<'a> {
    origin: &'a State,
    /// A copy's id is its index here.
    slots: Vec<Option<State>>,
}

impl<'a> Copies<'a> {
    /// The id of the state that's lent.
    pub const ORIGIN: u64 = u64::MAX;

    pub fn of(origin: &'a State) -> Self {
        Copies { origin, slots: Vec::new() }
    }

    fn get(&self, id: u64) -> &State {
        match id {
            Self::ORIGIN => self.origin,
            _ => self.slots[id as usize].as_ref().expect("a live copy"),
        }
    }
}

impl Parser for Copies<'_> {
    fn copy_state(&mut self, id: u64) -> Result<u64, BoxError> {
        let copy = self.get(id).clone();
        let free = self.slots.iter().position(Option::is_none).unwrap_or_else(|| {
            self.slots.push(None);
            self.slots.len() - 1
        });
        self.slots[free] = Some(copy);
        Ok(free as u64)
    }

    fn feed(&mut self, id: u64, token: Option<u32>) -> Result<bool, BoxError> {
        let state = self.slots[id as usize].as_mut().expect("a live copy");
        Ok(state.feed(token.map(Kind::from_number)))
    }

    fn release(&mut self, id: u64) -> Result<(), BoxError> {
        self.slots[id as usize].take().expect("a live copy");
        Ok(())
    }

    fn fingerprint(&self, id: u64) -> Result<Option<u64>, BoxError> {
        let mut hasher = DefaultHasher::new();
        self.get(id).hash(&mut hasher);
        Ok(Some(hasher.finish()))
    }
}
