//! Runs the demo, and compares its statements with ones whose figures were checked by hand.
use std::process::Command;

#[test]
fn the_burst_pipe_and_the_year_are_settled_as_expected() {
    let output = Command::new(env!("CARGO_BIN_EXE_claims_desk")).output().unwrap();
    assert!(output.status.success());

    let text = String::from_utf8(output.stdout).unwrap();
    let (event, year) = text.split_once("\n== A policy year ==\n\n").unwrap();
    assert_eq!(event, include_str!("burst_pipe.txt"));
    assert_eq!(year, include_str!("year.txt"));
}
