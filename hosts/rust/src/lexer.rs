//! Splits source text into tokens.
use crate::marks::is_combining_mark;

/// A kind of token. The library knows each by its number, which is its index in `Kind::ALL`.
#[derive(Clone, Copy, Debug, Eq, Hash, PartialEq)]
pub enum Kind {
    Semicolon,
    Comma,
    CloseParen,
    CloseBrace,
    OpenParen,
    OpenBrace,
    Equals,
    Plus,
    Times,
    Less,
    Name,
    Number,
    Let,
    While,
    Unknown,
}

use Kind::*;

impl Kind {
    pub const ALL: [Kind; 15] = [
        Semicolon, Comma, CloseParen, CloseBrace, OpenParen, OpenBrace, Equals, Plus, Times, Less,
        Name, Number, Let, While, Unknown,
    ];

    pub fn from_number(number: u32) -> Kind {
        Kind::ALL[number as usize]
    }

    /// How the token is written, if there's only one way.
    pub fn spelling(self) -> Option<&'static str> {
        Some(match self {
            Semicolon => ";",
            Comma => ",",
            CloseParen => ")",
            CloseBrace => "}",
            OpenParen => "(",
            OpenBrace => "{",
            Equals => "=",
            Plus => "+",
            Times => "*",
            Less => "<",
            Let => "let",
            While => "while",
            Name | Number | Unknown => return None,
        })
    }

    /// The keyword or the punctuation that's written this way, if there is one.
    fn spelled(text: &str) -> Option<Kind> {
        Kind::ALL.into_iter().find(|kind| kind.spelling() == Some(text))
    }
}

/// A token, and where it begins. Lines and columns count from 1.
#[derive(Clone, Copy, Debug)]
pub struct Token<'a> {
    pub kind: Kind,
    pub text: &'a str,
    pub line: usize,
    pub column: usize,
}

pub fn lex(source: &str) -> Vec<Token<'_>> {
    // Some editors begin every file with a byte order mark.
    let source = source.strip_prefix('\u{feff}').unwrap_or(source);
    let mut tokens = Vec::new();
    for (line, mut rest) in (1..).zip(source.lines()) {
        let mut column = 1;
        while let Some(first) = rest.chars().next() {
            let text = if first.is_whitespace() {
                &rest[..first.len_utf8()]
            } else {
                let (kind, text) = first_token(first, rest);
                tokens.push(Token { kind, text, line, column });
                text
            };
            column += text.chars().count();
            rest = &rest[text.len()..];
        }
    }
    tokens
}

/// The kind and the text of the token at the start of `rest`, whose first character is `first`.
fn first_token(first: char, rest: &str) -> (Kind, &str) {
    if let Some(name) = leading_name(rest) {
        (Kind::spelled(name).unwrap_or(Name), name)
    } else if first.is_numeric() {
        // A word such as `12ab` is one unknown token, and not a number and then a name.
        let word = leading(rest, is_in_word);
        (if word.bytes().all(|byte| byte.is_ascii_digit()) { Number } else { Unknown }, word)
    } else {
        let symbol = &rest[..first.len_utf8()];
        (Kind::spelled(symbol).unwrap_or(Unknown), symbol)
    }
}

/// A name begins with a letter or `_`, and goes on with those, digits and combining marks. So does
/// a keyword.
fn leading_name(rest: &str) -> Option<&str> {
    rest.starts_with(|c: char| c.is_alphabetic() || c == '_')
        .then(|| leading(rest, |c| is_in_word(c) || is_combining_mark(c)))
}

fn is_in_word(c: char) -> bool {
    c.is_alphanumeric() || c == '_'
}

/// The start of `text`, up to the first character that doesn't belong.
fn leading(text: &str, belongs: impl Fn(char) -> bool) -> &str {
    &text[..text.find(|c| !belongs(c)).unwrap_or(text.len())]
}

#[cfg(test)]
mod tests {
    use super::*;

    #[test]
    fn tokens_have_kinds_and_places() {
        let found: Vec<_> =
            lex("let é=12\n  $;").iter().map(|t| (t.kind, t.line, t.column)).collect();
        let expected = [
            (Let, 1, 1),
            (Name, 1, 5),
            (Equals, 1, 6),
            (Number, 1, 7),
            (Unknown, 2, 3),
            (Semicolon, 2, 4),
        ];
        assert_eq!(found, expected);
    }

    #[test]
    fn the_number_of_a_kind_is_its_index() {
        assert!(Kind::ALL.iter().enumerate().all(|(index, &kind)| kind as usize == index));
    }
}
