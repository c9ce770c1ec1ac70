//! A syntax checker for a tiny language, which shows how to call the repair library.
pub mod grammar;
pub mod lexer;
