//! Favorite kinds of token, with the sample checker's parser and costs.
mod common;

use common::at_error;
use stet_repair::{stet, Options, Outcome, Repair, Search, Step, UnknownFavorite};
use tiny::lexer::{Kind, Kind::*};
use tiny::{copies::Copies, recovery::costs, BUDGET};

/// The repairs that a finished search gives for the error in `source`.
fn repairs(source: &str, back: usize, favorites: &[Kind]) -> Vec<Repair> {
    let (mut search, state) = at_error(source, back);
    search.set_favorites(&favorites.iter().map(|&kind| kind as u32).collect::<Vec<_>>()).unwrap();
    let outcome = search.run(Copies::ORIGIN, BUDGET, || Ok(false), &mut Copies::of(&state));
    assert!(search.is_finished().unwrap());
    let Ok(Outcome::Repaired(repairs)) = outcome else { panic!("there are repairs") };
    repairs
}

fn insert(kind: Kind) -> Step {
    Step::Insert(kind as u32)
}

fn assert_inserts_between_arguments(favorites: &[Kind], kinds: [Kind; 3]) {
    let expected =
        kinds.map(|kind| Repair { back: 0, steps: vec![insert(kind)], cost: 1, reach: 4 });
    assert_eq!(repairs("f(a b);", 0, favorites), expected, "{favorites:?}");
}

#[test]
fn favored_repairs_come_first_in_the_order_of_their_favorites() {
    assert_inserts_between_arguments(&[], [Comma, Plus, Times]);
    assert_inserts_between_arguments(&[Less], [Less, Comma, Plus]);
    assert_inserts_between_arguments(&[Less, Times], [Less, Times, Comma]);
    assert_inserts_between_arguments(&[Times, Less, Times], [Times, Less, Comma]);
}

#[test]
fn favorites_that_no_repair_inserts_have_no_effect() {
    assert_inserts_between_arguments(&[Unknown, While], [Comma, Plus, Times]);
}

#[test]
fn a_repair_is_favored_wherever_it_starts() {
    let repair = |(back, step)| Repair { back, steps: vec![step], cost: 1, reach: 3 };
    let delete = || Step::Delete(CloseParen as u32);
    let plain = [(0, delete()), (1, delete()), (1, insert(OpenParen))];
    assert_eq!(repairs("f(a));", 4, &[]), plain.map(repair));

    let favored = [1, 2, 3].map(|back| (back, insert(OpenParen)));
    assert_eq!(repairs("f(a));", 4, &[OpenParen]), favored.map(repair));
}

#[test]
fn only_the_first_step_is_favored() {
    let expected = [Comma, Plus, Times].map(|last| {
        let steps = vec![insert(Less), Step::Advance(Number as u32), insert(last)];
        Repair { back: 0, steps, cost: 2, reach: 5 }
    });
    assert_eq!(repairs("f(1 2 3);", 0, &[Less]), expected);
}

#[test]
fn a_favorite_that_has_no_costs_is_refused_by_its_kind() {
    let mut search = Search::new(&[], &costs()[..2], &Options::default()).unwrap();
    let error = search.set_favorites(&[1, 2]).unwrap_err();
    assert_eq!(error.to_string(), "a favorite is of kind 2, which has no costs");
    assert!(matches!(error, stet::Error::Failed(UnknownFavorite { token: 2 })));
}
