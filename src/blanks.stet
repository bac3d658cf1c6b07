// Spaces, and the invisible marks that phones scatter through their exports.

must only panic explicitly

import unicode

// Returns true for a byte-order mark, a zero-width space or a mark of text direction.
pub fn is_invisible(c: Char) -> Bool {
  c is '\u{feff}' | '\u{61c}' | '\u{200b}' | '\u{200e}' | '\u{200f}' | '\u{202a}'..='\u{202e}'
    or c is '\u{2066}'..='\u{2069}'
}

pub fn is_blank(c: Char) -> Bool { c.is_space() or is_invisible(c) }

pub fn skip(text: Str) -> Str {
  claim result.size <= text.size

  unicode.split_prefix_where(text, is_blank).1
}

pub fn skip_invisible(text: Str) -> Str { unicode.split_prefix_where(text, is_invisible).1 }

pub fn trim(text: Str) -> Str { unicode.trim_where(text, is_blank) }

pub fn is_all_blank(text: Str) -> Bool { skip(text).is_empty() }

// Returns the first line that isn't blank.
pub fn first_text(lines: [Str]) -> Str? { lines.first_where(line => not is_all_blank(line)) }

pub fn starts_blank(text: Str) -> Bool { first_char(text) is some(c) and is_blank(c) }

pub fn first_char(text: Str) -> Char? {
  var rest = text
  rest.next_char()
}

// Returns the part of `text` that comes before `rest`, which is an ending of it.
pub fn before(text: Str, rest: Str) -> Str {
  from text

  text.first_bytes(text.size - rest.size)
}

expect trim("\u{feff}\u{200e} Ann\u{202f}\u{202c}\r\n") == "Ann"
expect skip_invisible("\u{200e} Ann") == " Ann"
