//! This is here only so that `cargo test` runs the example in the library's README.

#[cfg(doctest)]
#[doc = include_str!("../../../README.md")]
struct Readme;
