//! Runs the demo, and compares its statement with one whose figures were checked by hand.
use std::process::Command;

#[test]
fn the_burst_pipe_is_settled_as_expected() {
    let output = Command::new(env!("CARGO_BIN_EXE_claims_desk")).output().unwrap();
    assert!(output.status.success());
    assert_eq!(String::from_utf8(output.stdout).unwrap(), include_str!("burst_pipe.txt"));
}
