//! However a run ends, each copy is released exactly once.
mod common;

use common::{at_error, NO_LIMIT};
use std::cell::Cell;
use std::collections::HashMap;
use std::panic::{catch_unwind, AssertUnwindSafe};
use std::sync::atomic::{AtomicBool, Ordering};
use std::{sync::mpsc, thread};
use stet_repair::stet::{BoxError, Error, ErrorKind, Limits};
use stet_repair::{InconsistentParser, Options, Outcome, Parser, Search};
use tiny::{grammar::State, lexer::Kind, recovery::costs};

const ORIGIN: u64 = 0;

/// Never reuses an id, and notes every misuse. It can make callbacks fail, counted from 0.
struct Audit {
    live: HashMap<u64, State>,
    copies: u64,
    most_live: usize,
    misuses: Vec<u64>,
    calls: Cell<usize>,
    failing: std::ops::Range<usize>,
    panics: bool,
}

fn fail<T>(panics: bool) -> Result<T, BoxError> {
    if panics {
        std::panic::resume_unwind(Box::new("the callback panicked"));
    }
    Err("the callback failed".into())
}

impl Audit {
    fn call(&self) -> Result<(), BoxError> {
        let call = self.calls.replace(self.calls.get() + 1);
        if self.failing.contains(&call) {
            fail(self.panics)
        } else {
            Ok(())
        }
    }

    fn assert_balanced(&self) {
        assert_eq!(self.live.keys().collect::<Vec<_>>(), [&ORIGIN], "{:?}", self.failing);
        assert_eq!(self.misuses, [], "{:?}", self.failing);
        assert!(self.most_live <= 2);
    }
}

impl Parser for Audit {
    fn copy_state(&mut self, id: u64) -> Result<u64, BoxError> {
        self.call()?;
        self.copies += 1;
        self.live.insert(self.copies, self.live[&id].clone());
        self.most_live = self.most_live.max(self.live.len() - 1);
        Ok(self.copies)
    }

    fn feed(&mut self, id: u64, token: Option<u32>) -> Result<bool, BoxError> {
        self.call()?;
        assert_ne!(id, ORIGIN);
        Ok(self.live.get_mut(&id).unwrap().feed(token.map(Kind::from_number)))
    }

    fn release(&mut self, id: u64) -> Result<(), BoxError> {
        if id == ORIGIN || self.live.remove(&id).is_none() {
            self.misuses.push(id);
        }
        self.call()
    }

    fn fingerprint(&self, _: u64) -> Result<Option<u64>, BoxError> {
        self.call().map(|_| None)
    }
}

/// The search that `at_error` gives, and an audit that has its state.
fn audited(source: &str, back: usize) -> (Search, Audit) {
    let (search, state) = at_error(source, back);
    let audit = Audit {
        live: HashMap::from([(ORIGIN, state)]),
        copies: 0,
        most_live: 0,
        misuses: Vec::new(),
        calls: Cell::new(0),
        failing: 0..0,
        panics: false,
    };
    (search, audit)
}

/// Runs that find repairs or end with a place to resume, each with and without looking back.
const RUNS: [(&str, usize, usize); 4] = [
    ("f((1 2;", 0, 10_000),
    ("f(); $ $ $ g();", 0, 30),
    ("f(); x = 1;", 3, 10_000),
    ("f(); $ $ $ g();", 4, 30),
];

/// Fails each callback in turn, along with the `count - 1` that follow it.
fn fail_each_callback(count: usize) {
    for (source, back, budget) in RUNS {
        let (mut search, mut whole) = audited(source, back);
        search.run(ORIGIN, budget, || Ok(false), &mut whole).unwrap();
        whole.assert_balanced();

        for (first, panics) in (0..whole.calls.get()).flat_map(|at| [(at, false), (at, true)]) {
            let (mut search, mut audit) = audited(source, back);
            (audit.failing, audit.panics) = (first..first + count, panics);
            let run = || search.run(ORIGIN, budget, || Ok(false), &mut audit);
            match catch_unwind(AssertUnwindSafe(run)) {
                Ok(result) => assert!(!panics && matches!(result, Err(Error::Call(_)))),
                Err(_) => assert!(panics),
            }
            audit.assert_balanced();
        }
    }
}

#[test]
fn after_any_callback_fails_or_panics() {
    fail_each_callback(1);
}

#[test]
fn when_the_releases_after_a_failure_fail_too() {
    fail_each_callback(1_000);
}

#[test]
fn a_search_is_lost_once_a_callback_fails_and_a_new_one_works() {
    for (source, back, budget) in RUNS {
        let (mut search, mut whole) = audited(source, back);
        let expected = search.run(ORIGIN, budget, || Ok(false), &mut whole).unwrap();

        for (first, panics) in (0..whole.calls.get()).flat_map(|at| [(at, false), (at, true)]) {
            let (mut search, mut audit) = audited(source, back);
            (audit.failing, audit.panics) = (first..first + 1, panics);
            let run = || search.run(ORIGIN, budget, || Ok(false), &mut audit);
            assert!(!matches!(catch_unwind(AssertUnwindSafe(run)), Ok(Ok(_))));

            let calls = audit.calls.get();
            let again = search.run(ORIGIN, budget, || Ok(false), &mut audit);
            assert!(matches!(again, Err(Error::Call(e)) if e.kind == ErrorKind::HandleClosed));
            assert_eq!(search.is_finished().unwrap_err().kind, ErrorKind::HandleClosed);
            assert_eq!(audit.calls.get(), calls);

            let (mut new, _) = audited(source, back);
            assert_eq!(new.run(ORIGIN, budget, || Ok(false), &mut audit).unwrap(), expected);
            audit.assert_balanced();
        }
    }
}

#[test]
fn after_a_cancellation_at_any_point() {
    for (source, back, budget) in RUNS {
        for cancel_at in 1.. {
            let ((mut search, mut audit), mut asked) = (audited(source, back), 0);
            let is_canceled = || {
                asked += 1;
                Ok(asked == cancel_at)
            };
            let outcome = search.run(ORIGIN, budget, is_canceled, &mut audit).unwrap();
            audit.assert_balanced();
            assert_eq!(outcome == Outcome::Canceled, asked == cancel_at);
            if asked < cancel_at {
                break;
            }
        }
    }
}

#[test]
fn after_an_earlier_token_is_rejected() {
    for budget in [0, 100_000] {
        let (_, mut audit) = audited("$", 0);
        let earlier = [Kind::Let as u32; 2];
        let mut search =
            Search::looking_back(&earlier, &[], &costs(), &Options::default()).unwrap();
        let result = search.run(ORIGIN, budget, || Ok(false), &mut audit);
        assert!(matches!(result, Err(Error::Failed(InconsistentParser {}))));
        audit.assert_balanced();
    }
}

/// A run that's mostly asked about cancellation while it holds one or two copies.
fn far_reaching() -> (Search, Audit) {
    audited(&format!("let x = 1 2{};", " + 3".repeat(100)), 0)
}

#[test]
fn when_a_cancellation_fails_or_panics_or_the_releases_after_it_do() {
    let ((mut search, mut whole), mut checks) = (far_reaching(), 0);
    let count = || {
        checks += 1;
        Ok(false)
    };
    search.run(ORIGIN, 10_000, count, &mut whole).unwrap();

    for (stop_at, panics) in (1..=checks).flat_map(|at| [(at, false), (at, true)]) {
        // Runs until that check, which gets its answer from `stop`.
        let run = |failing, stop: &dyn Fn() -> Result<bool, BoxError>| {
            let ((mut search, mut audit), mut asked) = (far_reaching(), 0);
            (audit.failing, audit.panics) = (failing, panics);
            let is_canceled = || {
                asked += 1;
                if asked == stop_at {
                    stop()
                } else {
                    Ok(false)
                }
            };
            let run = || search.run(ORIGIN, 10_000, is_canceled, &mut audit);
            let result = catch_unwind(AssertUnwindSafe(run));
            audit.assert_balanced();
            assert_eq!(search.is_finished().is_ok(), matches!(result, Ok(Ok(_))));
            (result, audit.calls.get())
        };
        let assert_aborted = |result| match result {
            Ok(result) => assert!(!panics && matches!(result, Err(Error::Call(_)))),
            Err(_) => assert!(panics),
        };

        assert_aborted(run(0..0, &|| fail(panics)).0);

        // The last two callbacks of a canceled run include the release of each copy that it held.
        let (result, calls) = run(0..0, &|| Ok(true));
        assert_eq!(result.unwrap().unwrap(), Outcome::Canceled);
        for first in calls.saturating_sub(2)..calls {
            assert_aborted(run(first..first + 1, &|| Ok(true)).0);
        }
    }
}

fn hopeless() -> (Search, Audit) {
    audited(&format!("f{}", "(".repeat(100)), 0)
}

#[test]
fn after_another_thread_cancels() {
    let (canceled, (started, has_started)) = (&AtomicBool::new(false), mpsc::channel());
    thread::scope(|scope| {
        for _ in 0..4 {
            let mut started = Some(started.clone());
            scope.spawn(move || {
                let (mut search, mut audit) = hopeless();
                let is_canceled = || {
                    started.take().map(|sender| sender.send(()));
                    Ok(canceled.load(Ordering::Relaxed))
                };
                let outcome = search.run(ORIGIN, NO_LIMIT, is_canceled, &mut audit);
                assert_eq!(outcome.unwrap(), Outcome::Canceled);
                audit.assert_balanced();
            });
        }
        has_started.iter().take(4).for_each(drop);
        canceled.store(true, Ordering::Relaxed);
    });
}

#[test]
fn after_the_memory_limit_is_reached() {
    for bytes in (0..20_000).step_by(16).chain((1..20).map(|n| n * 100_000)) {
        let (mut search, mut audit) = hopeless();
        let limits = Limits::new().memory(bytes);
        let result = limits.run(|| search.run(ORIGIN, NO_LIMIT, || Ok(false), &mut audit));
        let Err(Error::Call(error)) = result else { panic!("it was stopped") };
        assert_eq!(search.is_finished().is_err(), error.handles_closed);
        assert!(error.handles_closed || audit.copies == 0);
        audit.assert_balanced();
    }
}
