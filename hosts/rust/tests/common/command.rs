//! Runs the checker's command.
use std::process::{Command, Output};
use std::{fs, path::Path};

/// What a run of the checker's command printed, and how it exited.
#[derive(Debug, PartialEq)]
pub struct Printed {
    pub stdout: String,
    pub stderr: String,
    pub code: i32,
}

pub fn run_command(arguments: &[&str]) -> Printed {
    let Output { stdout, stderr, status } =
        Command::new(env!("CARGO_BIN_EXE_tiny")).args(arguments).output().unwrap();
    Printed {
        stdout: String::from_utf8(stdout).unwrap(),
        stderr: String::from_utf8(stderr).unwrap(),
        code: status.code().unwrap(),
    }
}

/// Runs the command on a file with these contents. Tests run side by side, so each needs a `name`
/// of its own.
pub fn run_command_on(name: &str, contents: impl AsRef<[u8]>) -> Printed {
    let path = Path::new(env!("CARGO_TARGET_TMPDIR")).join(name);
    fs::write(&path, contents).unwrap();
    run_command(&[path.to_str().unwrap()])
}
