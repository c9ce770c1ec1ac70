//! How the checker reads characters that aren't ASCII.
use tiny::{check, BUDGET};

fn messages(source: &str) -> Vec<String> {
    check(source, BUDGET).unwrap()
}

#[test]
fn a_byte_order_mark_at_the_start_is_skipped_and_takes_no_column() {
    assert!(messages("\u{feff}let x = 1;").is_empty());
    assert!(messages("\u{feff}").is_empty());
    assert_eq!(messages("\u{feff}let x 1;"), ["1:7: unexpected `1`\n  try: insert `=`"]);
}

#[test]
fn a_byte_order_mark_anywhere_else_is_unknown() {
    for (before, place) in [("\u{feff}", "1:1"), (" ", "1:2"), ("\n", "2:1"), ("f();", "1:5")] {
        let expected = format!("{place}: unexpected `\u{feff}`\n  try: delete `\u{feff}`");
        assert_eq!(messages(&format!("{before}\u{feff}let x = 1;")), [expected]);
    }
}

#[test]
fn a_name_can_have_combining_marks_and_each_takes_a_column() {
    assert!(messages("let cafe\u{301} = 1;").is_empty());
    assert!(messages("let नमस्ते = 1;").is_empty());
    assert_eq!(messages("let cafe\u{301} 1;"), ["1:11: unexpected `1`\n  try: insert `=`"]);
}

#[test]
fn a_keyword_with_a_mark_is_a_name_however_the_mark_is_written() {
    assert!(messages("let whil\u{e9} = while\u{301};").is_empty());
}

#[test]
fn a_combining_mark_outside_a_name_is_unknown() {
    for (source, place) in [("let x = 1;\u{301}", "1:11"), ("let x = 1\u{301};", "1:10")] {
        let expected = format!("{place}: unexpected `\u{301}`\n  try: delete `\u{301}`");
        assert_eq!(messages(source), [expected]);
    }
}
