[package]
name = "controller"
version = "0.1.0"
edition = "2021"
publish = false

[dependencies]
stet_cutover = { path = "../../dist/rust" }
