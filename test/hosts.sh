#!/bin/sh
# Builds the library for Rust, and runs the batch job's tests. It runs in the package's folder.
set -e

stet build --lib rust payphrase.stet -o dist/rust
cargo test --offline --quiet --manifest-path hosts/rust/Cargo.toml
