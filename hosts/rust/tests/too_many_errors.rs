//! The checker reports 100 errors at most, and says so if there are more.
mod common;

use common::command::run_command_on;
use std::time::{Duration, Instant};
use tiny::{check, check_all};

const LAST_LINE: &str = "too many errors, so the rest isn't checked";

/// What the command prints for a file that has errors.
fn printed(name: &str, source: &str) -> String {
    let printed = run_command_on(name, source);
    assert_eq!(printed.code, 1);
    printed.stdout
}

#[test]
fn the_last_line_is_only_printed_if_there_is_a_hundred_and_first_error() {
    let hundred = "let x 1;\n".repeat(100);
    let expected: String =
        (1..=100).map(|line| format!("{line}:7: unexpected `1`\n  try: insert `=`\n")).collect();
    for more in ["", "f();\n"] {
        assert_eq!(printed("hundred.tiny", &format!("{hundred}{more}")), expected);
    }
    for more in ["let x 1;\n", "f()"] {
        let found = printed("hundred.tiny", &format!("{hundred}{more}"));
        assert_eq!(found, format!("{expected}{LAST_LINE}\n"));
    }
}

#[test]
fn a_file_that_is_full_of_errors_takes_seconds() {
    let comments = "let x = 1; // work out the new total here\n".repeat(4000);
    let blocks = "while x < 3 { f(x); end\n".repeat(2000);
    for source in [comments, blocks] {
        let started = Instant::now();
        let found = printed("full.tiny", &source);
        assert!(started.elapsed() < Duration::from_secs(10), "{:?}", started.elapsed());
        assert_eq!(found.matches(": unexpected `").count(), 100);
        assert_eq!(found.lines().last(), Some(LAST_LINE));
    }
}

#[test]
fn any_file_gets_its_first_hundred_errors_and_is_told_of_any_more() {
    // Some of these are repaired, some are skipped, and some can end the checking.
    let lines = ["f();", "let x 1;", "x = 1;", "f(a) < $ 2 { }", "while x {", "}", "$$$$$$$$$"];
    let ends = ["", "f()", "f((((((((", "$$$$$$$$$"];
    let mut seed = 1_u64;
    let mut below = |count: usize| {
        seed = seed.wrapping_mul(6364136223846793005).wrapping_add(1442695040888963407);
        (seed >> 33) as usize % count
    };

    let mut counts = Vec::new();
    for size in (200..440).step_by(8) {
        let mut source: Vec<_> = (0..size).map(|_| lines[below(lines.len())]).collect();
        source.push(ends[below(ends.len())]);
        let (source, budget) = (source.join("\n"), [0, 200, 2000][below(3)]);

        let mut expected = check_all(&source, budget).unwrap();
        counts.push(expected.len());
        if expected.len() > 100 {
            expected.truncate(100);
            expected.push(LAST_LINE.to_string());
        }
        assert_eq!(check(&source, budget).unwrap(), expected, "{source}");
    }
    assert!(counts.iter().any(|&n| n < 100) && counts.iter().any(|&n| n > 100), "{counts:?}");
}
