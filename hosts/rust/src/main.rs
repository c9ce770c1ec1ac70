//! Prints a file's syntax errors. Exits with 1 if it has any, and with 2 if it can't be checked.
use std::{env, error::Error, fs, io, io::Write, process::ExitCode};

fn run() -> Result<ExitCode, Box<dyn Error>> {
    let arguments: Vec<_> = env::args_os().skip(1).collect();
    let [path] = &arguments[..] else { return Err("usage: tiny FILE".into()) };
    let messages = tiny::check(&fs::read_to_string(path)?, tiny::BUDGET)?;
    for message in &messages {
        writeln!(io::stdout(), "{message}")?;
    }
    Ok(if messages.is_empty() { ExitCode::SUCCESS } else { ExitCode::FAILURE })
}

fn main() -> ExitCode {
    run().unwrap_or_else(|error| {
        eprintln!("tiny: {error}");
        ExitCode::from(2)
    })
}
