[package]
name = "archive"
version = "0.1.0"
edition = "2021"

[dependencies]
stet_storytags = { path = "../../dist/rust" }
