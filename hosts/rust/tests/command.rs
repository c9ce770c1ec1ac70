//! What the checker's command prints, and how it exits.
mod common;

use common::command::{run_command, run_command_on, Printed};

fn report(stdout: &str) -> Printed {
    Printed { stdout: stdout.to_string(), stderr: String::new(), code: 1 }
}

#[test]
fn every_mistake_in_the_sample_is_reported() {
    let expected = "\
2:1: unexpected `let`
  try: insert `;`
2:31: unexpected `;`
  try: insert `)`
  try: at 2:23, insert `)`
  try: at 2:19, insert `)`
4:15: unexpected `area`
  try: insert `,`
  try: insert `+`
  try: insert `*`
5:7: unexpected `=`
  try: insert a name
  try: at 5:3, insert `}`, keep `let`, insert a name
unexpected end of file
  try: insert `}`
";
    assert_eq!(run_command(&["samples/mistakes.tiny"]), report(expected));
}

#[test]
fn an_empty_or_a_correct_file_prints_nothing() {
    let silence = Printed { stdout: String::new(), stderr: String::new(), code: 0 };
    for source in ["", "let _a1 = 1;"] {
        assert_eq!(run_command_on("correct.tiny", source), silence);
    }
}

#[test]
fn anything_but_one_argument_gets_the_usage() {
    let usage =
        Printed { stdout: String::new(), stderr: "tiny: usage: tiny FILE\n".to_string(), code: 2 };
    assert_eq!(run_command(&[]), usage);
    assert_eq!(run_command(&["samples/mistakes.tiny"; 2]), usage);
}

#[test]
fn a_file_that_is_missing_or_is_not_utf8_gets_one_line_on_standard_error() {
    for printed in [run_command(&["samples/missing.tiny"]), run_command_on("bad.tiny", [0xff])] {
        let Printed { stdout, stderr, code } = printed;
        assert!(stderr.starts_with("tiny: ") && stderr.lines().count() == 1, "{stderr}");
        assert_eq!((stdout.as_str(), code), ("", 2));
    }
}

#[test]
fn a_line_can_end_with_a_carriage_return_and_a_tab_takes_one_column() {
    assert_eq!(
        run_command_on("tab.tiny", "let x = 1;\r\n\tlet y 2;\r\n"),
        report("2:8: unexpected `2`\n  try: insert `=`\n")
    );
}

#[test]
fn a_number_that_runs_into_letters_is_one_unknown_token() {
    let expected = "\
1:9: unexpected `12ab`
  try: insert a name, delete `12ab`
  try: insert a number, delete `12ab`
";
    assert_eq!(run_command_on("number.tiny", "let x = 12ab;"), report(expected));
}

#[test]
fn the_rest_is_not_checked_if_the_only_place_to_resume_is_the_end_of_the_file() {
    assert_eq!(
        run_command_on("junk.tiny", format!("f();\n{}", "$".repeat(50))),
        report("2:1: unexpected `$`\n  no repair found, so the rest isn't checked\n")
    );
}
