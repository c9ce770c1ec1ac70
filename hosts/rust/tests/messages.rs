//! What a user of the checker sees.
mod common;

use common::messages;
use tiny::check;

#[test]
fn a_valid_program_has_no_messages() {
    assert!(messages("while x < 3 { f(x); }").is_empty());
}

#[test]
fn a_repair_can_have_edits_on_both_sides_of_a_token() {
    assert_eq!(
        messages("let x = [1];"),
        ["1:9: unexpected `[`\n  try: delete `[`, keep `1`, delete `]`"]
    );
}

#[test]
fn operators_that_lead_to_the_same_state_do_not_hide_another_repair() {
    assert_eq!(
        messages("let x = f(a 1, b * 2;")[0],
        "1:13: unexpected `1`\n  try: insert `,`\n  try: insert `(`\n  try: insert `+`"
    );
}

#[test]
fn checking_resumes_after_a_stretch_that_is_too_costly_to_repair() {
    let expected = [
        "2:1: unexpected `$`\n  no repair found, so skipping to 3:1",
        "3:12: unexpected `1`\n  try: insert `=`",
    ];
    assert_eq!(messages(&format!("f();\n{}\ng(); let x 1;", "$".repeat(50))), expected);
}

#[test]
fn checking_stops_if_there_is_nowhere_to_resume() {
    let expected = ["unexpected end of file\n  no repair found, so the rest isn't checked"];
    assert_eq!(check("f((((1", 10).unwrap(), expected);
}

#[test]
fn a_slip_that_is_noticed_late_is_repaired_where_it_was_made() {
    assert_eq!(
        messages("f(a); x = 1; g(b);"),
        ["1:9: unexpected `=`\n  try: at 1:7, insert `let`"]
    );
}

#[test]
fn a_slip_is_found_twenty_tokens_back_and_no_further() {
    assert_eq!(
        messages("f(a, b, c, d, e, g, h, i, j) { f(); }"),
        ["1:30: unexpected `{`\n  try: at 1:1, insert `while`\n  try: insert `;`, delete `{`"]
    );
    assert_eq!(
        messages("f(a, b, c, d, e, g, h, i(j)) { f(); }"),
        [
            "1:30: unexpected `{`\n  try: insert `;`, delete `{`",
            "1:37: unexpected `}`\n  try: delete `}`"
        ]
    );
}

#[test]
fn checking_goes_on_from_a_repair_that_starts_earlier() {
    // The last `}` is only right if the `while` was inserted.
    let expected = [
        "1:6: unexpected `<`\n  try: at 1:1, insert `while`",
        "1:17: unexpected `$`\n  try: delete `$`",
    ];
    assert_eq!(messages("f(a) < 2 { g(); $ i(); }"), expected);
}

#[test]
fn looking_back_stops_at_the_last_edit_or_skip() {
    // `(` could also go before the `1`, if that were looked at.
    let last = |source: &str| messages(source).pop().unwrap();
    let expected = "2:6: unexpected `)`\n  try: delete `)`\n  try: at 2:5, insert `(`";
    for gap in [1, 50] {
        let source = format!("let x = 1 + {}\n2 + 3);", "$".repeat(gap));
        assert_eq!(last(&source), format!("{expected}\n  try: at 2:1, insert `(`"));
    }
}

#[test]
fn a_search_that_uses_up_its_budget_looking_back_is_made_again_without() {
    let source = "let x = a + b + c + d + e + g + ((((1;";
    let expected = format!("1:38: unexpected `;`\n  try: {}", ["insert `)`"; 4].join(", "));
    assert_eq!(check(source, 5_000).unwrap(), [expected]);
}

#[test]
fn a_suggestion_that_gives_the_same_text_is_left_out_and_not_replaced() {
    let expected = "1:5: unexpected `)`\n  try: delete `)`\n  try: at 1:4, insert `(`";
    assert_eq!(messages("f(a));"), [expected]);

    // The best three each insert `)` among the others. Deleting a `(` would be next.
    assert_eq!(messages("let x = (((1)\n );"), ["2:3: unexpected `;`\n  try: insert `)`"]);
}

#[test]
fn suggestions_that_leave_different_names_are_both_shown() {
    let expected = "1:7: unexpected `b`\n  try: delete `b`\n  try: at 1:5, delete `a`";
    assert_eq!(messages("let a b = 1;"), [expected]);
    assert_eq!(messages("let a a = 1;"), ["1:7: unexpected `a`\n  try: delete `a`"]);
}

#[test]
fn a_second_slip_at_or_just_after_the_rejected_token_is_part_of_the_repair() {
    let start = "try: at 1:1, insert `while`, keep `f`, keep `(`, keep `a`, keep `,`, keep `b`, \
                 keep `)`";
    for (source, rejected, end) in [
        ("f(a, b) $ < 2 { g(); }", "$", "delete `$`"),
        ("f(a, b) < $ 2 { g(); }", "<", "keep `<`, delete `$`"),
        ("f(a, b) < 2 $ { g(); }", "<", "keep `<`, keep `2`, delete `$`"),
    ] {
        assert_eq!(messages(source), [format!("1:9: unexpected `{rejected}`\n  {start}, {end}")]);
    }
}

#[test]
fn a_second_slip_three_tokens_after_the_rejected_one_is_the_next_error() {
    let expected = [
        "1:9: unexpected `<`\n  try: at 1:1, insert `while`",
        "1:15: unexpected `$`\n  try: delete `$`",
    ];
    assert_eq!(messages("f(a, b) < 2 { $ g(); }"), expected);
}
