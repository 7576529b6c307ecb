#!/bin/sh
# Runs the tests of late polls on a crate that's built with --cancelable. Run it from the top.
set -e

stet build --lib rust --cancelable cutover.stet -o dist/rust
export CARGO_TARGET_DIR=dist/target
cargo test --offline --quiet --manifest-path hosts/rust/Cargo.toml --features cancelable --test polls
