[package]
name = "claims_desk"
version = "0.1.0"
edition = "2021"

[dependencies]
stet_artclaim = { path = "../../dist/rust" }
