[package]
name = "together"
version = "0.1.0"
edition = "2021"
rust-version = "1.87"

[dependencies]
stet_sequencer = { path = "../../dist/rust" }
