# repair

Finds the smallest repairs for a syntax error, for a parser written in Rust. SPEC.md describes it.
