// Takes the tags out of a line of subtitles, and decodes its characters.

must only panic explicitly

import unicode
import ./blanks
import ./cues

// A line without its markup, or the blanks at its ends.
pub data Plain {
  text: Text = "",
  voice: Text? = none,            // the name in a voice tag that starts the line
  has_other_voice: Bool = false,  // A voice tag opens later in the line, or isn't closed.
}

type Tag = voice(name: Str) | other

const named_characters: List<(Text, Char)> = [("amp;", '&'), ("lt;", '<'), ("gt;", '>')]

const alphanumerics = ascii_set_where(c => c is '0'..='9' | 'a'..='z' | 'A'..='Z')

pub fn strip(line: Str) -> Plain {
  var text = "", voice: Text? = none, has_voice = false, has_other_voice = false, rest = line
  while rest.cut('<') is (before, some(after)) {
    decreases rest.size

    text.add(decode(before))
    rest = after
    (tag, after_tag) = read_tag(after) else {
      text.add("<")
      if after.starts_with("v ") { has_other_voice = true }
      continue
    }

    rest = after_tag
    :voice(written) = tag else continue
    if has_voice or not blanks.is_all_blank(text) {
      has_other_voice = true
    } else {
      name = decode(written)
      if not blanks.is_all_blank(name) { voice = blanks.trim(name) }
    }

    has_voice = true
  }

  text.add(decode(rest))
  Plain { text: blanks.trim(text), voice, has_other_voice }
}

// Reads the tag that follows a `<`, and returns it with the rest of the line.
fn read_tag(text: Str) -> (Tag, Str)? {
  claim if result is some((_, rest)) { rest.size <= text.size }

  // This gives up at the next `<`, so no byte is searched again and again.
  inside = text.cut_in(ascii_set("<>")).0
  rest = try text.last_bytes(text.size - inside.size).strip_prefix(">")
  if cues.is_time(inside) { return (:other, rest) }
  (head, annotation) = unicode.split_prefix_where(inside, c => not blanks.is_blank(c))
  name = head.cut('.').0
  if name == "v" { return (:voice(annotation), rest) }

  // The "<b and c>" of "a <b and c> d" is someone's words.
  is_known = match name.trim_prefix("/") {
    "v" | "font" => true
    "i" | "b" | "u" | "c" => blanks.is_all_blank(annotation)
    else => false
  }

  if is_known { (:other, rest) } else { none }
}

fn decode(text: Str) -> Text {
  var decoded = "", rest = text
  while rest.cut('&') is (before, some(after)) {
    decreases rest.size

    (c, after_character) = read_character(after) else ('&', after)
    decoded.add(before)
    decoded.push_char(c)
    rest = after_character
  }

  decoded.add(rest)
  decoded
}

// Reads the "lt;", "#233;" or "#xE9;" that follows a `&`, and returns it with the rest of the text.
fn read_character(text: Str) -> (Char, Str)? {
  claim if result is some((_, rest)) { rest.size <= text.size }

  for (name, c) in named_characters {
    if text.strip_prefix(name) is some(rest) { return (c, rest) }
  }

  number = try text.strip_prefix("#")
  hex = number.strip_prefix("x") else number.strip_prefix("X")
  digits = hex else number
  end = digits.trim_start_chars(alphanumerics)
  code = try blanks.before(digits, end).parse_digits(if hex is none { 10 } else { 16 })
  if code == 0 { return none }
  (try Char.of(try u32.of(code)), try end.strip_prefix(";"))
}
