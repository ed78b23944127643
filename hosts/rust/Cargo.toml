[package]
name = "installer"
version = "0.1.0"
edition = "2021"

[dependencies]
stet_mirror_director = { path = "../../dist/rust" }
