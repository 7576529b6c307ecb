#!/bin/sh
# Builds the crate, and runs the Rust controller's tests and its demo.
set -e

stet build --lib rust cutover.stet -o dist/rust
export CARGO_TARGET_DIR=dist/target
cargo test --offline --quiet --manifest-path hosts/rust/Cargo.toml

# The demo has to print what README.md shows.
cargo run --offline --quiet --manifest-path hosts/rust/Cargo.toml > dist/demo.txt
sed -n '/^```text$/,/^```$/p' README.md | grep -v '^```' | diff - dist/demo.txt

# To keep this under a minute, slow/polls.sh runs the tests of late polls on this second build.
stet build --lib rust --cancelable cutover.stet -o dist/rust
cargo test --offline --quiet --manifest-path hosts/rust/Cargo.toml --features cancelable --tests \
  -- --skip a_long_move --skip wherever_a_poll_ends
