// Judges how much a text looks like a name, from its spelling alone.

must only panic explicitly

import unicode
import ./blanks
import ./typography
import ./vocabulary

pub type Look =
  | capitals     // ANN LEE, Q
  | capitalized  // Ann Lee, Speaker 2, +1 555 0100, 张三
  | lower_case   // ann_lee, night nurse
  | phrase       // Night nurse, Two things
  | prose        // Note, And then he said
  | event        // Ann changed the subject to

// Anything longer is taken for a sentence. Some scripts don't put spaces between words.
pub const most_words_in_name = 6
const most_letters_without_case = 12

pub fn look(name: Str) -> Look {
  core = without_qualifier(name)
  words = unicode.words(core)
  if words.size > 1 and words[1..].any(word => vocabulary.event_words.has(word)) { return :event }
  if words.size > most_words_in_name or is_label(words) or not has_name_characters(core) {
    return :prose
  }

  if typography.is_in_capitals(core) { return :capitals }
  starts_lower = is_lower_word(core)
  if not starts_lower
      and words.all(word => not is_lower_word(word) or vocabulary.name_words.has(word)) {
    return :capitalized
  }

  if words.size > 1 and words.any(is_function_word) { return :prose }
  if starts_lower { :lower_case } else { :phrase }
}

pub fn Look.is_proper(self) -> Bool { self is :capitals | :capitalized }

pub fn Look.may_be_name(self) -> Bool { self is not :prose | :event }

// Removes a closing remark in brackets, as in "Ann (on the phone)".
fn without_qualifier(name: Str) -> Str {
  // A colon in the brackets is probably a time, and so part of some other layout's header.
  if not (name.ends_with(")") or name.ends_with("]")) or name.has(':') { return name }
  core = blanks.trim(name.cut_in(ascii_set("([")).0)
  if core.is_empty() { name } else { core }
}

// Returns true for "Note" or "Step 2", and for "laughs".
fn is_label(words: [Str]) -> Bool {
  first = (words.first() else return true).lower_ascii()
  (vocabulary.labels.has(first) or vocabulary.cues.has(first))
    and words[1..].all(word => word.bytes.all(byte => byte.is_digit()))
}

fn has_name_characters(name: Str) -> Bool {
  if name.chars.any(is_sentence_mark) or has_open_bracket(name) { return false }
  var letters = 0, letters_without_case = 0, digits = 0
  for c in name.chars {
    invariant max(letters, digits) <= name.size - _rest.size

    if c.is_digit() { digits += 1 }
    if not unicode.is_letter(c) { continue }
    letters += 1
    if not (unicode.is_upper(c) or unicode.is_lower(c)) { letters_without_case += 1 }
  }

  if letters == 0 {
    return if digits > 0 { name.starts_with("+") } else { not name.bytes.is_ascii() }
  }

  name.has(' ') or letters_without_case <= most_letters_without_case
}

// Returns true for the "[Tape" of "[Tape: side two]".
fn has_open_bracket(name: Str) -> Bool {
  name.count("[") != name.count("]") or name.count("(") != name.count(")")
}

fn is_sentence_mark(c: Char) -> Bool {
  c is ':' | ';' | '?' | '!' | '=' | '"' | '“' | '”' | '„' | '«' | '»'
    or c is '。' | '\u{ff01}' | '\u{ff0c}' | '\u{ff1f}'  // These are the full-width forms.
}

pub fn is_lower_word(word: Str) -> Bool {
  blanks.first_char(word) is some(c) and unicode.is_lower(c)
}

fn is_function_word(word: Str) -> Bool {
  vocabulary.function_words.has(word.lower_ascii().replace("’", "'"))
}

// Removes the rank that IRC puts before a nickname, as in "@ann".
pub fn without_rank(name: Str) -> Str {
  claim result == name or name == "@" + result or name == "+" + result

  rest = name.strip_prefix("@") else name.strip_prefix("+") else return name
  if blanks.first_char(rest) is some(c) and may_start_nickname(c) { rest } else { name }
}

// A digit may not, so "+44 20" keeps its plus.
fn may_start_nickname(c: Char) -> Bool {
  unicode.is_letter(c) or c is '_' | '[' | ']' | '{' | '}' | '\\' | '^' | '|' | '`'
}

// Names have the same key if they differ only in case, spacing or how an accent is encoded.
pub fn key(name: Str) -> Text {
  unicode.name_key(
    unicode.split_where(name, blanks.is_blank).filter(word => not word.is_empty()).join(" ")
  )
}

// Returns "A.M.C." for Anne-Marie Cole, or none if the name has no initials.
pub fn initials(name: Str) -> Text? {
  words = unicode.split_where(name, parts_words).filter(word => not word.is_empty())
  if words.size < 2 or not words.all(starts_with_cased_letter) { return none }
  with_periods(words.map(word => unicode.upper(unicode.first_graphemes(word, 1))).join(""))
}

// Spells a header's name as `initials` would, so that MQ and M.Q. are both "M.Q.". Only a
// comparison with someone's initials shows whether that's what it is.
pub fn as_initials(written: Str) -> Text? {
  if not typography.is_in_capitals(written) { return none }
  if written.has('.') { unicode.nfc(written) } else { with_periods(written) }
}

pub fn are_initials_of(written: Str, name: Str) -> Bool {
  as_initials(written) is some(letters) and initials(name) == letters
}

fn parts_words(c: Char) -> Bool { blanks.is_blank(c) or c is '-' | '\u{2010}' | '\u{2011}' }

fn starts_with_cased_letter(word: Str) -> Bool {
  blanks.first_char(word) is some(c)
    and unicode.category(c) is :uppercase_letter | :lowercase_letter | :titlecase_letter
}

// A letter keeps its accents, which may be characters of their own.
fn with_periods(letters: Str) -> Text {
  var dotted = ""
  for letter in unicode.graphemes(letters) { dotted.add("{letter}.") }
  unicode.nfc(dotted)
}
