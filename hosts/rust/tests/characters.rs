//! How the checker reads characters that aren't ASCII.
use tiny::{check, BUDGET};

fn messages(source: &str) -> Vec<String> {
    check(source, BUDGET).unwrap()
}

#[test]
fn a_byte_order_mark_at_the_start_is_skipped_and_takes_no_column() {
    assert!(messages("\u{feff}let x = 1;").is_empty());
    assert!(messages("\u{feff}").is_empty());
    assert_eq!(messages("\u{feff}let x 1;"), ["1:7: unexpected `1`\n  try: insert `=`"]);
}

#[test]
fn a_byte_order_mark_anywhere_else_is_unknown() {
    for (before, place) in [("\u{feff}", "1:1"), (" ", "1:2"), ("\n", "2:1"), ("f();", "1:5")] {
        let expected = format!("{place}: unexpected `\u{feff}`\n  try: delete `\u{feff}`");
        assert_eq!(messages(&format!("{before}\u{feff}let x = 1;")), [expected]);
    }
}
