//! The checker reports 100 errors at most, and says so if there are more.
use std::time::{Duration, Instant};
use std::{fs, path::Path, process::Command};

const LAST_LINE: &str = "too many errors, so the rest isn't checked";

/// What the command prints for a file that has errors.
fn printed(name: &str, source: &str) -> String {
    let path = Path::new(env!("CARGO_TARGET_TMPDIR")).join(name);
    fs::write(&path, source).unwrap();
    let output = Command::new(env!("CARGO_BIN_EXE_tiny")).arg(path).output().unwrap();
    assert_eq!(output.status.code(), Some(1));
    String::from_utf8(output.stdout).unwrap()
}

#[test]
fn the_last_line_is_only_printed_if_there_is_a_hundred_and_first_error() {
    let hundred = "let x 1;\n".repeat(100);
    let expected: String =
        (1..=100).map(|line| format!("{line}:7: unexpected `1`\n  try: insert `=`\n")).collect();
    for more in ["", "f();\n"] {
        assert_eq!(printed("hundred.tiny", &format!("{hundred}{more}")), expected);
    }
    for more in ["let x 1;\n", "f()"] {
        let found = printed("hundred.tiny", &format!("{hundred}{more}"));
        assert_eq!(found, format!("{expected}{LAST_LINE}\n"));
    }
}

#[test]
fn a_file_that_is_full_of_errors_takes_seconds() {
    let comments = "let x = 1; // work out the new total here\n".repeat(4000);
    let blocks = "while x < 3 { f(x); end\n".repeat(2000);
    for source in [comments, blocks] {
        let started = Instant::now();
        let found = printed("full.tiny", &source);
        assert!(started.elapsed() < Duration::from_secs(10), "{:?}", started.elapsed());
        assert_eq!(found.matches(": unexpected `").count(), 100);
        assert_eq!(found.lines().last(), Some(LAST_LINE));
    }
}
