#!/bin/sh
# Releases the library from a clean clone of the last commit, as README.md says to, and runs the
# Rust caller's tests against that release. It runs in the package's folder, and takes minutes.
set -eu

clone=$(mktemp -d)
trap 'rm -rf "$clone"' EXIT
git clone --quiet . "$clone"
cd "$clone"

stet release --lib rust repair.stet -o dist/rust
cargo test --offline --quiet --release --manifest-path hosts/rust/Cargo.toml
