[package]
name = "field_demo"
version = "0.1.0"
edition = "2021"

[dependencies]
stet_revisit = { path = "../../dist/rust" }
