[package]
name = "controller"
version = "0.1.0"
edition = "2021"
publish = false

[dependencies]
stet_cutover = { path = "../../dist/rust" }

[features]
# Turns on the tests that need the crate to be built with `--cancelable`.
cancelable = []
