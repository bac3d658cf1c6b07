// Questions about how a piece of plain text is written, whatever layout it's in.

must only panic explicitly

import unicode
import ./blanks

pub const marker_characters = ascii_set("-<>*=!")

pub fn is_in_capitals(name: Str) -> Bool {
  name.chars.any(c => unicode.is_upper(c)) and not name.chars.any(c => unicode.is_lower(c))
}

// Returns true if the first word is a bullet, or an ornament such as `***`, `-!-` or `-->`.
pub fn starts_with_marker(text: Str) -> Bool {
  rest = text.trim_start_chars(marker_characters)
  rest.size < text.size and (rest.is_empty() or blanks.starts_blank(rest))
}

// Returns true for the colon of 10:30, https:// or C:\Users, given the text on each side of it.
pub fn is_inner_colon(before: Str, after: Str) -> Bool {
  after.starts_with("//")
    or after.starts_with("\\")
    or (before.bytes.last() is some('0'..='9') and after.get(0) is some('0'..='9'))
}

// Counts the square and round brackets that the text opens, less those that it closes.
pub fn open_brackets(text: Str) -> Int {
  text.bytes.count(byte => byte is '[' | '(') - text.bytes.count(byte => byte is ']' | ')')
}
