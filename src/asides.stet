// Finds what a transcriber or an app put in brackets among a speaker's words.

must only panic explicitly

import unicode
import ./stamps
import ./vocabulary

// An aside's text includes its brackets.
pub type Part = words(Text) | aside(Text)

pub fn Part.text(self) -> Str {
  match self {
    :words(text) | :aside(text) => text
  }
}

// A longer remark in parentheses is taken to be the speaker's own.
const most_words_in_cue = 4

// Splits a text into words and asides, and leaves nothing out.
pub fn split(text: Str) -> List<Part> {
  claim result.flat_map(part => part.text().bytes) == text.bytes

  var parts = List<Part>(), rest = text
  while find(rest, is_start: parts.is_empty()) is some((start, end)) {
    decreases rest.size

    if start > 0 { parts.push(:words(rest[..start])) }
    parts.push(:aside(rest[start..end]))
    rest = rest[end..]
  }

  if not rest.is_empty() { parts.push(:words(rest)) }
  parts
}

// Removes the asides, and the spaces that would then be doubled.
pub fn remove(text: Str) -> Text {
  var spoken = ""
  for part in split(text) {
    :words(words) = part else continue
    spoken.add(
      if spoken.ends_with(" ") or ends_line(spoken) { words.trim_prefix(" ") } else { words }
    )
  }

  spoken.trim()
}

pub fn is_all_asides(text: Str) -> Bool {
  split(text).all(part => part is :aside(_) or part.text().is_blank())
}

// Returns the byte offsets at which the first aside starts and ends. `is_start` is false if the
// text is what follows an earlier aside.
fn find(text: Str, is_start: Bool) -> (Int, Int)? {
  claim if result is some((start, end)) { 0 <= start < end <= text.size }

  for start, byte in text.bytes {
    if byte is not '[' | '(' | '<' { continue }
    end = find_closing(text, start) else continue
    (before, inside, after) = (text[..start], text[start + 1..end], text[end + 1..])
    is_aside = match byte {
      '[' => is_square_aside(before, inside, after)
      '(' => is_cue(inside)
        or (is_time(inside) and (ends_line(before) or (start == 0 and is_start)))
      else => is_cue(inside)
    }

    if is_aside { return (start, end + 1) }
  }

  none
}

// Gives up at another opening bracket of the same kind, so no byte is searched again and again.
fn find_closing(text: Str, start: Int) -> Int? {
  require 0 <= start < text.size

  opening = text[start]
  closing: u8 = match opening {
    '[' => ']'
    '(' => ')'
    else => '>'
  }

  for at in start + 1..text.size {
    if text[at] == closing { return at }
    if text[at] == opening { break }
  }

  none
}

// Returns true for "laughs at Ann" or "long pause", but not for "I love music".
fn is_cue(inside: Str) -> Bool {
  words = unicode.words(inside).map(word => word.trim_chars(ascii_set(".,:;!?")).lower_ascii())
  if words.is_empty() or words.size > most_words_in_cue { return false }
  vocabulary.cues.has(words[0])
    or (vocabulary.cues.has(words[words.size - 1])
      and not words.any(word => vocabulary.function_words.has(word)))
}

// Square brackets are the transcriber's, except in grid[i][j] and [a link](url).
fn is_square_aside(before: Str, inside: Str, after: Str) -> Bool {
  if is_cue(inside) { return not starts_with_address(after) }
  is_attached =
    before.bytes.last() is some(byte) and (byte.is_letter() or byte.is_digit() or byte == ']')
  if is_attached or after.starts_with("(") { return false }
  is_time(inside) or inside is "..." | "…" | "?" or inside.chars.any(c => unicode.is_letter(c))
}

// Returns true for the "(a.mp3)" of a link, but not for "(pause)", "(10:30)" or "(I think)".
fn starts_with_address(text: Str) -> Bool {
  if not text.starts_with("(") { return false }
  end = find_closing(text, 0) else return false
  address = text[1..end]
  not (address.has(' ') or is_cue(address) or is_time(address))
}

fn is_time(text: Str) -> Bool {
  stamps.read(text) is some(stamp) and stamp.rest.is_empty() and stamp.form != :date
}

fn ends_line(text: Str) -> Bool { text.ends_with("\n") or text.ends_with("\r") }
