#!/bin/sh
set -e
# Builds the library as a Rust crate, and runs the Rust caller and its tests.

stet build --lib rust revisit.stet -o dist/rust
cargo test --offline --quiet --manifest-path hosts/rust/Cargo.toml
cargo run --offline --quiet --manifest-path hosts/rust/Cargo.toml
