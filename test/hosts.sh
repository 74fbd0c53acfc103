#!/bin/sh
set -e

# Builds the crate, and runs the tests of the Rust caller.
stet build --lib rust hints.stet -o dist/rust
cargo test --offline --quiet --manifest-path hosts/rust/Cargo.toml
