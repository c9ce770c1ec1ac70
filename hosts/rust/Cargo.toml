[package]
name = "tiny"
version = "0.1.0"
edition = "2021"

[dependencies]
stet_repair = { path = "../../dist/rust" }
