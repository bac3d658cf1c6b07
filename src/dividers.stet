// Recognizes a line that holds nothing but a day.

must only panic explicitly

import unicode
import ./blanks
import ./stamps

pub type Form =
  | decorated   // --- Monday ---
  | full_date   // January 5, 2021
  | short_date  // Monday, or 3/4

pub data Divider { day: Str, form: Form }

const shortest_full_date = "1/5/2021".size

// Reads a line whose ends have been trimmed.
pub fn read(text: Str) -> Divider? {
  (opening, rest) = unicode.split_prefix_where(text, is_decoration)

  // The closing bracket of "2021/01/05(Tue)" is part of the date, so the date is read first.
  start = rest.trim_prefix("Day changed ").trim_prefix("to ")
  closing = try after_day(start)
  if not closing.chars.all(is_decoration) { return none }

  day = blanks.before(start, closing)
  if opening.is_empty() and closing.is_empty() {
    is_full = day.size >= shortest_full_date and day.chars.any(c => unicode.is_digit(c))
    return Divider { day, form: if is_full { :full_date } else { :short_date } }
  }

  // "- Monday" is an item in a list.
  is_bullet = closing.is_empty() and opening.char_count() <= 2 and not opening.starts_with("#")
  if is_bullet or opening.is_empty() { none } else { Divider { day, form: :decorated } }
}

// Reads a date, or the "Day 2" of a hearing.
fn after_day(text: Str) -> Str? {
  if stamps.read(text) is some(stamp) {
    return if stamp.form == :date { stamp.rest } else { none }
  }

  number = try (text.strip_prefix("Day ") else text.strip_prefix("DAY "))
  (digits, rest) = unicode.split_prefix_where(number, c => c.is_digit())
  if 1 <= digits.size <= 3 { rest } else { none }
}

fn is_decoration(c: Char) -> Bool {
  blanks.is_blank(c) or c is '-' | '=' | '*' | '_' | '~' | '#' | '[' | ']' | '–' | '—' | '─' | '━'
}
