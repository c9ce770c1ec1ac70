//! Splits source text into tokens.
use crate::marks::is_combining_mark;

/// A kind of token. The library knows each by its number, which is its index in `Kind::ALL`.
#[derive(Clone, Copy, Debug, Eq, Hash, PartialEq)]
pub enum Kind {
    Semicolon,
    Comma,
    CloseParen,
    CloseBrace,
    OpenParen,
    OpenBrace,
    Equals,
    Plus,
    Times,
    Less,
    Name,
    Number,
    Let,
    While,
    Unknown,
}

use Kind::*;

impl Kind {
    pub const ALL: [Kind; 15] = [
        Semicolon, Comma, CloseParen, CloseBrace, OpenParen, OpenBrace, Equals, Plus, Times, Less,
        Name, Number, Let, While, Unknown,
    ];

    pub fn from_number(number: u32) -> Kind {
        Kind::ALL[number as usize]
    }

    /// How the token is written, if there's only one way.
    pub fn spelling(self) -> Option<&'static str> {
        Some(match self {
            Semicolon => ";",
            Comma => ",",
            CloseParen => ")",
            CloseBrace => "}",
            OpenParen => "(",
            OpenBrace => "{",
            Equals => "=",
            Plus => "+",
            Times => "*",
            Less => "<",
            Let => "let",
            While => "while",
            Name | Number | Unknown => return None,
        })
    }

    fn of(text: &str) -> Kind {
        if let Some(kind) = Kind::ALL.into_iter().find(|kind| kind.spelling() == Some(text)) {
            kind
        } else if text.chars().all(|c| c.is_ascii_digit()) {
            Number
        } else if text.starts_with(begins_name) {
            Name
        } else {
            Unknown
        }
    }
}

fn begins_name(c: char) -> bool {
    c.is_alphabetic() || c == '_'
}

/// A token, and where it begins. Lines and columns count from 1.
#[derive(Clone, Copy, Debug)]
pub struct Token<'a> {
    pub kind: Kind,
    pub text: &'a str,
    pub line: usize,
    pub column: usize,
}

pub fn lex(source: &str) -> Vec<Token<'_>> {
    // Some editors begin every file with a byte order mark.
    let source = source.strip_prefix('\u{feff}').unwrap_or(source);
    let is_word = |c: char| c.is_alphanumeric() || c == '_';
    let is_in_name = |c: char| is_word(c) || (!c.is_ascii() && is_combining_mark(c));
    let mut tokens = Vec::new();
    for (line, mut rest) in (1..).zip(source.lines()) {
        let mut column = 1;
        while let Some(first) = rest.chars().next() {
            let size = if begins_name(first) {
                rest.find(|c| !is_in_name(c)).unwrap_or(rest.len())
            } else if is_word(first) {
                rest.find(|c| !is_word(c)).unwrap_or(rest.len())
            } else {
                first.len_utf8()
            };
            let (text, after) = rest.split_at(size);
            if !first.is_whitespace() {
                tokens.push(Token { kind: Kind::of(text), text, line, column });
            }
            column += text.chars().count();
            rest = after;
        }
    }
    tokens
}

#[cfg(test)]
mod tests {
    use super::*;

    #[test]
    fn tokens_have_kinds_and_places() {
        let found: Vec<_> =
            lex("let é=12\n  $;").iter().map(|t| (t.kind, t.line, t.column)).collect();
        let expected = [
            (Let, 1, 1),
            (Name, 1, 5),
            (Equals, 1, 6),
            (Number, 1, 7),
            (Unknown, 2, 3),
            (Semicolon, 2, 4),
        ];
        assert_eq!(found, expected);
    }

    #[test]
    fn the_number_of_a_kind_is_its_index() {
        assert!(Kind::ALL.iter().enumerate().all(|(index, &kind)| kind as usize == index));
    }
}
