#!/bin/sh
# Builds the crate, and runs the Rust caller's tests.
set -eu

stet build --lib rust storytags.stet -o dist/rust
cargo test --offline --quiet --manifest-path hosts/rust/Cargo.toml
