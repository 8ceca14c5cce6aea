# artclaim

Calculates an art insurance settlement, as a library for a claims system written in Rust.
