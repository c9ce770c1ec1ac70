[package]
name = "tiny"
version = "0.1.0"
edition = "2021"

[dependencies]
stet_repair = { path = "../../dist/rust" }

# With no optimization, a plain `cargo run` takes about ten seconds to report 100 hard errors.
[profile.dev]
opt-level = 1
