//! How the checker reads characters that aren't ASCII.
mod common;

use common::messages;
use std::char::UNICODE_VERSION;
use tiny::lexer::{lex, Kind};

#[test]
fn a_byte_order_mark_at_the_start_is_skipped_and_takes_no_column() {
    assert!(messages("\u{feff}let x = 1;").is_empty());
    assert!(messages("\u{feff}").is_empty());
    assert_eq!(messages("\u{feff}let x 1;"), ["1:7: unexpected `1`\n  try: insert `=`"]);
}

#[test]
fn a_byte_order_mark_anywhere_else_is_unknown() {
    for (before, place) in [("\u{feff}", "1:1"), (" ", "1:2"), ("\n", "2:1"), ("f();", "1:5")] {
        let expected = format!("{place}: unexpected `\u{feff}`\n  try: delete `\u{feff}`");
        assert_eq!(messages(&format!("{before}\u{feff}let x = 1;")), [expected]);
    }
}

#[test]
fn a_name_can_have_combining_marks_and_each_takes_a_column() {
    assert!(messages("let cafe\u{301} = 1;").is_empty());
    assert!(messages("let नमस्ते = 1;").is_empty());
    assert_eq!(messages("let cafe\u{301} 1;"), ["1:11: unexpected `1`\n  try: insert `=`"]);
}

#[test]
fn a_keyword_with_a_mark_is_a_name_however_the_mark_is_written() {
    assert!(messages("let whil\u{e9} = while\u{301};").is_empty());
}

#[test]
fn a_combining_mark_outside_a_name_is_unknown() {
    for (source, place) in [("let x = 1;\u{301}", "1:11"), ("let x = 1\u{301};", "1:10")] {
        let expected = format!("{place}: unexpected `\u{301}`\n  try: delete `\u{301}`");
        assert_eq!(messages(source), [expected]);
    }
}

/// Whether a character that's no letter or digit is a combining mark, by Rust's own Unicode tables.
/// Rust escapes one only if it has nothing before it to combine with, apart from five spacing marks.
fn combines(c: char) -> bool {
    (c.escape_debug().len() > 1 && format!("a{c}").escape_debug().count() == 2)
        || matches!(c, '\u{f3e}' | '\u{f3f}' | '\u{1ce1}' | '\u{1cf7}' | '\u{abec}')
}

/// This test fails on a Rust whose Unicode version isn't 17, since `combines` follows Rust's version
/// and the table in src/marks.rs doesn't. Either use a Rust that has Unicode 17, such as 1.95, or
/// move the checker to the new version. To do that, list the table again as src/marks.rs says, add
/// any new spacing mark that Rust doesn't escape to `combines`, and change the version in NOTES.md.
#[test]
fn every_combining_mark_continues_a_name_and_nothing_else() {
    let kinds = |text: String| lex(&text).iter().map(|token| token.kind).collect::<Vec<_>>();
    for c in ('\0'..=char::MAX).filter(|&c| !c.is_alphanumeric() && c != '_') {
        let is_one_name = kinds(format!("a{c}b{c}{c}")) == [Kind::Name];
        assert_eq!(is_one_name, combines(c), "{c:?}, in Rust's Unicode {UNICODE_VERSION:?}");
        if combines(c) {
            for before in ["", "a ", "1", "1a", "$", "a\n"] {
                let expected = [kinds(before.to_string()), vec![Kind::Unknown, Kind::Name]];
                assert_eq!(kinds(format!("{before}{c}b")), expected.concat(), "{before:?} {c:?}");
            }
        }
    }
}
