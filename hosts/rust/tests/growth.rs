//! A run's time and memory are in proportion to the tokens that it feeds.
mod common;

use common::{countdown::Countdown, NO_LIMIT};
use std::time::{Duration, Instant};
use stet_repair::stet::Limits;
use stet_repair::{Options, Outcome, Search, Step, TokenCosts};

/// The input ends `missing` tokens too soon, so `kinds` to the power of `missing` repairs tie.
#[derive(Clone, Copy, Debug)]
struct Ties {
    kinds: usize,
    missing: u64,
    max_repairs: usize,
    has_fingerprints: bool,
}

const MINUTE: Duration = Duration::from_secs(60);

impl Ties {
    /// Finds `max_repairs` repairs within these limits, and returns how many tokens that fed.
    fn find_within(self, bytes: u64, time: Duration) -> usize {
        let Ties { kinds, missing, max_repairs, has_fingerprints } = self;
        let options = Options { max_repairs, ..Options::default() };
        let mut search = Search::new(&[], &vec![TokenCosts::default(); kinds], &options).unwrap();
        let mut parser = Countdown { has_fingerprints, ..Countdown::wanting(missing) };
        let started = Instant::now();
        let run = || search.run(0, NO_LIMIT, || Ok(started.elapsed() > time), &mut parser);
        match Limits::new().memory(bytes).run(run) {
            Ok(Outcome::Repaired(repairs)) => assert_eq!(repairs.len(), max_repairs),
            other => panic!("{self:?} in {bytes} bytes and {time:?}: {other:?}"),
        }
        parser.feeds.get()
    }
}

#[test]
fn three_long_repairs_with_many_merged_paths_take_little_memory() {
    let ties = Ties { kinds: 300, missing: 1000, max_repairs: 3, has_fingerprints: true };
    ties.find_within(100 << 20, MINUTE);
}

#[test]
fn half_a_million_ties_without_fingerprints_take_seconds() {
    let ties = Ties { kinds: 700, missing: 2, max_repairs: 490_000, has_fingerprints: false };
    ties.find_within(1 << 30, MINUTE / 3);
}

/// Every repair is replayed, so the tokens that are fed also stand for the size of the answer.
#[test]
fn whatever_the_shape_each_token_takes_bounded_time_and_memory() {
    let merged = [(1, 2000), (2, 1000), (30, 300), (300, 100), (5000, 10), (100_000, 1)];
    let apart = [(1, 2000), (2, 15), (30, 3), (500, 2), (200_000, 1)];
    for (shapes, has_fingerprints) in [(&merged[..], true), (&apart[..], false)] {
        for &(kinds, missing) in shapes {
            let all = usize::saturating_pow(kinds, missing as u32);
            for wanted in [1, 3, 2_000_000 / missing as usize] {
                let ties = Ties { kinds, missing, max_repairs: wanted.min(all), has_fingerprints };
                let feeds = ties.find_within(4 << 30, MINUTE) as u64;
                let time = Duration::from_micros(2_000_000 + 5 * feeds);
                ties.find_within(1_000_000 + 400 * feeds, time);
            }
        }
    }
}

#[test]
fn a_million_favorites_take_seconds() {
    let kinds = 1_000_000;
    let options = Options { max_repairs: NO_LIMIT, ..Options::default() };
    let mut search = Search::new(&[], &vec![TokenCosts::default(); kinds], &options).unwrap();
    let favorites: Vec<_> = (0..kinds as u32).rev().collect();
    let started = Instant::now();
    search.set_favorites(&favorites).unwrap();

    let mut parser = Countdown::wanting(1);
    let outcome = search.run(0, NO_LIMIT, || Ok(started.elapsed() > MINUTE / 3), &mut parser);
    let Ok(Outcome::Repaired(repairs)) = outcome else { panic!("it should finish in time") };
    let expected = favorites.iter().map(|&kind| vec![Step::Insert(kind)]);
    assert!(repairs.into_iter().map(|repair| repair.steps).eq(expected));
}
