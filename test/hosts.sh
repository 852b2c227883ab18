#!/bin/sh
# Builds the library for Rust, and runs the batch job's tests. It runs in the package's folder.
set -e

stet build --lib rust payphrase.stet -o dist/rust
cargo test --offline --quiet --manifest-path hosts/rust/Cargo.toml

# README.md has to show the example as it is, and what it prints.
first_block() { sed -n "/^\`\`\`$1\$/,/^\`\`\`\$/{/^\`\`\`\$/q;/^\`\`\`/!p;}" README.md; }
first_block rust | diff - hosts/rust/examples/one_advertisement.rs
mkdir -p tmp
cargo run --offline --quiet --manifest-path hosts/rust/Cargo.toml --example one_advertisement > tmp/example.txt
first_block text | diff - tmp/example.txt
