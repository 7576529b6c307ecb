#!/bin/sh
# Builds the crate, and runs the Rust controller's tests and its demo.
set -e

stet build --lib rust cutover.stet -o dist/rust
export CARGO_TARGET_DIR=dist/target
cargo test --offline --quiet --manifest-path hosts/rust/Cargo.toml
cargo run --offline --quiet --manifest-path hosts/rust/Cargo.toml

stet build --lib rust --cancelable cutover.stet -o dist/rust
cargo test --offline --quiet --manifest-path hosts/rust/Cargo.toml --features cancelable
