//! The largest settings that a search takes, and those that it refuses.
mod common;

use common::NO_LIMIT;
use stet_repair::{stet, Options, Outcome, Search, TokenCosts};
use tiny::{copies::Copies, grammar::State, lexer::Kind, recovery::costs};

const LARGEST: Options = Options {
    required: NO_LIMIT,
    lookahead: NO_LIMIT,
    max_repairs: NO_LIMIT,
    extra_cost: u32::MAX,
};

#[test]
fn the_largest_settings_work() {
    let dearest = Kind::ALL.map(|_| TokenCosts { insert: Some(u32::MAX), delete: u32::MAX });
    let mut search = Search::new(&[Kind::Unknown as u32; 2], &dearest, &LARGEST).unwrap();
    let outcome =
        search.run(Copies::ORIGIN, NO_LIMIT, || Ok(false), &mut Copies::of(&State::start()));
    let Ok(Outcome::Repaired(repairs)) = outcome else { panic!("there's a repair") };
    assert_eq!((repairs.len(), repairs[0].cost, repairs[0].reach), (1, 2 * i64::from(u32::MAX), 3));
}

#[test]
fn a_free_edit_and_no_required_tokens_are_refused() {
    let free = [TokenCosts { insert: Some(0), delete: 1 }];
    assert!(matches!(Search::new(&[], &free, &LARGEST), Err(stet::Error::Call(_))));
    let nothing_required = Options { required: 0, ..LARGEST };
    assert!(matches!(Search::new(&[], &costs(), &nothing_required), Err(stet::Error::Call(_))));
}

#[test]
fn a_token_that_has_no_costs_is_refused_by_its_position() {
    let unknown = Search::new(&[0, 99], &costs(), &LARGEST).unwrap_err();
    assert_eq!(unknown.to_string(), "token 1 is of kind 99, which has no costs");
}
