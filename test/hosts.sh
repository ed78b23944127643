#!/bin/sh
# Builds the crate, and runs the Rust installer's tests and its demo.
set -e

stet build --lib rust mirror_director.stet -o dist/rust
cargo test --offline --quiet --release --manifest-path hosts/rust/Cargo.toml
cargo run --offline --quiet --release --manifest-path hosts/rust/Cargo.toml
