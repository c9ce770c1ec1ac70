//! The language's own parser, which knows nothing about repairs.
//!
//! ```text
//! statement  = "let" NAME "=" expression ";"
//!            | "while" expression "{" statement* "}"
//!            | NAME "(" arguments ")" ";"
//! expression = operand (("+" | "*" | "<") operand)*
//! operand    = NUMBER | NAME | NAME "(" arguments ")" | "(" expression ")"
//! arguments  = [expression ("," expression)*]
//! ```
use crate::lexer::Kind::{self, *};
use Symbol::*;

#[derive(Clone, Copy, Hash)]
enum Symbol {
    Just(Kind),
    Statements,
    Operand,
    Operations,
    Call,
    Arguments,
    MoreArguments,
}

impl Symbol {
    fn is_optional(self) -> bool {
        !matches!(self, Just(_) | Operand)
    }

    /// What's left of this symbol after its first token, or `None` if it can't begin with that.
    fn after(self, token: Kind) -> Option<&'static [Symbol]> {
        Some(match (self, token) {
            (Just(kind), _) if kind == token => &[],
            (Statements, Let) => {
                &[Just(Name), Just(Equals), Operand, Operations, Just(Semicolon), Statements]
            }
            (Statements, While) => {
                &[Operand, Operations, Just(OpenBrace), Statements, Just(CloseBrace), Statements]
            }
            (Statements, Name) => {
                &[Just(OpenParen), Arguments, Just(CloseParen), Just(Semicolon), Statements]
            }
            (Operand, Number) => &[],
            (Operand, Name) => &[Call],
            (Operand, OpenParen) => &[Operand, Operations, Just(CloseParen)],
            (Operations, Plus | Times | Less) => &[Operand, Operations],
            (Call, OpenParen) => &[Arguments, Just(CloseParen)],
            (Arguments, Number) => &[Operations, MoreArguments],
            (Arguments, Name) => &[Call, Operations, MoreArguments],
            (Arguments, OpenParen) => {
                &[Operand, Operations, Just(CloseParen), Operations, MoreArguments]
            }
            (MoreArguments, Comma) => &[Operand, Operations, MoreArguments],
            _ => return None,
        })
    }
}

/// The symbols that the parser still expects, with the next one last.
#[derive(Clone, Hash)]
pub struct State(Vec<Symbol>);

impl State {
    pub fn start() -> State {
        State(vec![Statements])
    }

    /// Takes a token, or `None` for the end of the input. A rejected one changes nothing.
    pub fn feed(&mut self, token: Option<Kind>) -> bool {
        for (depth, symbol) in self.0.iter().enumerate().rev() {
            if let Some(rest) = token.and_then(|kind| symbol.after(kind)) {
                self.0.truncate(depth);
                self.0.extend(rest.iter().rev());
                return true;
            }
            if !symbol.is_optional() {
                return false;
            }
        }
        token.is_none()
    }
}

#[cfg(test)]
mod tests {
    use super::*;
    use crate::lexer::lex;

    fn parses(source: &str) -> bool {
        let mut state = State::start();
        lex(source).iter().all(|token| state.feed(Some(token.kind))) && state.feed(None)
    }

    #[test]
    fn valid_programs_are_accepted() {
        for source in ["", "f();", "let x = (1 + y) * g((2), h());", "while x < 3 { f(x, 1); }"] {
            assert!(parses(source), "{source}");
        }
    }

    #[test]
    fn invalid_programs_are_rejected() {
        for source in ["}", "f()", "let x = (1;", "f(1,);", "while x { f();", "let x = 1 2;"] {
            assert!(!parses(source), "{source}");
        }
    }
}
