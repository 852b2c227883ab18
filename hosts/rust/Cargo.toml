[package]
name = "batch"
version = "0.1.0"
edition = "2021"

[dependencies]
stet_payphrase = { path = "../../dist/rust" }
