[package]
name = "tutor"
version = "0.1.0"
edition = "2021"

[dependencies]
stet_hints = { path = "../../dist/rust" }
