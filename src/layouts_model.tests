// A slow, plain matcher that follows README.md's rules for patterns, and a comparison of the real
// one with it. It works on the pattern's own text, and shares no code with the real one.

import random { Rng }
import ./layouts { Layout }

// `words` is what's left of the line after the header.
data Fields { name: Text = "", recipient: Text? = none, time: Text? = none, words: Text = "" }

const invisible = "\u{200e}"

fn is_blank(c: Char) -> Bool { c is ' ' | '\t' | '\r' | '\n' | '\u{a0}' | '\u{200e}' }

fn starts_blank(text: Str) -> Bool { text.char_list().first() is some(c) and is_blank(c) }

fn after_blanks(text: Str) -> Str {
  var rest = text
  while starts_blank(rest) { _ = rest.next_char() }
  rest
}

fn leading_blanks(text: Str) -> Str { text[..text.size - after_blanks(text).size] }

fn after_invisible(text: Str) -> Str {
  if text.strip_prefix(invisible) is some(rest) { after_invisible(rest) } else { text }
}

fn is_well_formed(pattern: Str) -> Bool {
  plain = pattern.replace("DATETIME", "TIME").replace("DATE", "TIME")
  plain.count("NAME") == 1
    and ["RECIPIENT", "TIME", "TEXT"].all(placeholder => plain.count(placeholder) <= 1)
    and not plain.cut_text("NAME").0.contains("RECIPIENT")
    and (plain.ends_with("TEXT") or not plain.contains("TEXT"))
    and not ["NAMERECIPIENT", "NAMETEXT", "RECIPIENTTEXT"].any(pair => plain.contains(pair))
}

fn model_header(pattern: Str, line: Str) -> Fields? {
  start = if starts_blank(pattern) { after_blanks(line) } else { after_invisible(line) }
  if starts_blank(start) or lacks_tab(pattern, line) { return none }

  fields = try follow(pattern, after_blanks(pattern), start, Fields {})
  if is_bullet(fields.name) { return none }
  if needs_capitals(pattern) and not is_in_capitals(fields.name) { return none }
  fields
}

fn is_bullet(name: Str) -> Bool {
  first_word = name.char_list().split_where(is_blank)[0]
  first_word.all(c => c is '-' | '<' | '>' | '*' | '=' | '!')
}

fn needs_capitals(pattern: Str) -> Bool {
  (before, after) = pattern.cut_text("NAME")
  closing = (after else "").cut_text("RECIPIENT").0.trim_suffix("TEXT")
  before.chars.all(is_blank) and closing.split(' ').all(mark => mark is "" | ".")
}

// The period of "MR." doesn't end a name.
fn is_in_capitals(name: Str) -> Bool {
  name.bytes.any(byte => byte is 'A'..='Z')
    and not name.bytes.any(byte => byte is 'a'..='z')
    and name.words().last() != "MR"
}

// Matches what's left of the `whole` pattern against what's left of the line.
fn follow(whole: Str, pattern: Str, line: Str, fields: Fields) -> Fields? {
  if pattern == "TEXT" or (pattern.is_empty() and after_blanks(line).is_empty()) {
    return Fields { ..fields, words: after_blanks(line) }
  }

  if pattern.is_empty() { return none }
  if starts_blank(pattern) {
    if not (line.is_empty() or starts_blank(line)) or lacks_tab(pattern, line) { return none }
    return follow(whole, after_blanks(pattern), after_blanks(line), fields)
  }

  piece = first_piece(pattern)
  closing = pattern[piece.size..]
  start = after_invisible(line)
  match piece {
    "NAME" | "RECIPIENT" => follow_name(whole, piece, closing, after_blanks(line), fields)
    "DATETIME" | "DATE" | "TIME" => {
      stamp = try Stamp.all.first_where(stamp => is_next(stamp, start, whole, closing))
      if not stamp.placeholders.words().has(piece) { return none }
      zone = if stamp.placeholders == "DATE" {
        0
      } else {
        zone_size(whole, closing, start[stamp.written.size..])
      }

      size = stamp.written.size + zone
      follow(whole, closing, start[size..], Fields { ..fields, time: start[..size] })
    }
    else => follow(whole, closing, try start.strip_prefix(piece), fields)
  }
}

// Tries each name, shortest first.
fn follow_name(whole: Str, piece: Str, closing: Str, line: Str, fields: Fields) -> Fields? {
  var name = ""
  for c in line.chars {
    name.push_char(c)
    if is_blank(c) { continue }
    named = if piece == "NAME" {
      Fields { ..fields, name }
    } else {
      Fields { ..fields, recipient: name }
    }

    rest = if starts_blank(closing) { line[name.size..] } else { after_blanks(line[name.size..]) }
    if follow(whole, closing, rest, named) is some(found) { return found }
  }

  none
}

fn lacks_tab(pattern: Str, line: Str) -> Bool {
  leading_blanks(pattern).has('\t') and not leading_blanks(line).has('\t')
}

const placeholders: List<Text> = ["NAME", "RECIPIENT", "TEXT", "DATETIME", "DATE", "TIME"]

// Returns a placeholder, or the characters up to the next blank or placeholder.
fn first_piece(pattern: Str) -> Str {
  for word in placeholders {
    if pattern.starts_with(word) { return pattern[..word.size] }
  }

  for size in 1..pattern.size {
    rest = pattern[size..]
    if starts_blank(rest) or placeholders.any(word => rest.starts_with(word)) {
      return pattern[..size]
    }
  }

  pattern
}

// The only dates and times that the lines have, longest first. stamps.tests tries the other forms.
table Stamp   | written: Str         | placeholders: Str {
  evening     | "1/5/21 9:41 abends" | "DATETIME TIME"
  short_year  | "5 May 21 9:41"      | "DATETIME TIME"
  no_year     | "May 21 9:41"        | "DATETIME TIME"
  dated       | "1/5/21 9:41"        | "DATETIME TIME"
  span        | "0:03 - 9:41"        | "TIME"
  with_am     | "9:41 Am"            | "TIME"
  date        | "1/5/21"             | "DATE"
  month_first | "May 21"             | "DATE"
  abbreviated | "5 May."             | "DATE"
  day         | "5 May"              | "DATE"
  clock       | "9:41"               | "TIME"
  offset      | "0:03"               | "TIME"
}

// `closing` is what follows the placeholder in the `whole` pattern.
fn is_next(stamp: Stamp, line: Str, whole: Str, closing: Str) -> Bool {
  rest = line.strip_prefix(stamp.written) else return false
  match stamp {
    :short_year => {
      before = whole[..whole.size - closing.size].trim_suffix("TIME").trim_suffix("DATE")
      is_after_bracket = before.ends_with("[") or before.ends_with("(")
      after_blanks(before).is_empty() or (is_after_bracket and is_in_brackets(whole, closing))
    }
    :evening => rest.starts_with(" - ") or rest.starts_with("]")
    :day => not starts_letter(rest)
    :span => is_in_brackets(whole, closing)
    :with_am => not starts_letter(rest) and not is_before_words(whole, closing)
    else => true
  }
}

fn starts_letter(text: Str) -> Bool {
  text.get(0) is some(byte) and byte.is_letter() or text.starts_with("张")
}

fn is_in_brackets(whole: Str, closing: Str) -> Bool {
  depth(whole[..whole.size - closing.size]) > 0 or depth(closing) < 0
}

fn is_before_words(whole: Str, closing: Str) -> Bool {
  not is_in_brackets(whole, closing) and closing.trim_start_chars(" ") == "TEXT"
}

// Returns the size of the zone that follows a time, with its space, or 0. EST is the only one here.
fn zone_size(whole: Str, closing: Str, line: Str) -> Int {
  rest = line.strip_prefix(" EST") else line.strip_prefix("\u{a0}EST") else return 0
  joints = if is_in_brackets(whole, closing) { ".(" } else { ".(-" }
  joined = if rest.get(0) is some(byte) and joints.bytes.has(byte) { rest[1..] } else { rest }
  is_longer_word = starts_letter(joined) or joined.get(0) is some('0'..='9')
  if is_longer_word or is_before_words(whole, closing) or leaves_no_name(whole, closing, rest) {
    return 0
  }

  line.size - rest.size
}

// `line` is what follows a zone that stands where the name could.
fn leaves_no_name(whole: Str, closing: Str, line: Str) -> Bool {
  after_name = closing.trim_start_chars(" ").strip_prefix("NAME") else return false
  ending = after_name.cut_text("RECIPIENT").0.trim_suffix("TEXT")
  pattern = if ending == after_name { ending } else { "{ending}TEXT" }
  rest = if starts_blank(ending) { line } else { after_blanks(line) }
  if follow(whole, pattern, rest, Fields {}) is none { return false }
  not after_blanks(ending).is_empty() or follow(whole, "NAME{pattern}", line, Fields {}) is none
}

fn depth(text: Str) -> Int {
  text.count("[") + text.count("(") - text.count("]") - text.count(")")
}

fn real_header(layout: Layout, line: Str) -> Fields? {
  header = try layout.header(line)
  Fields {
    name: header.name,
    recipient: header.recipient,
    time: header.stamp?.text,
    words: line[header.size..],
  }
}

const links: List<Text> = [
  " ", " ", "  ", "\t", ":", ": ", ": ", ". ", ".", " - ", "[", "] ", " (", "): ", "<", "> ", "**",
  " to ",
]

const blank_runs: List<Text> = [" ", "  ", "\t", " \t ", "\u{a0}", "\u{200e}", " \u{200e}"]

const names: List<Text> = [
  "Ann", "Ann Lee", "ann", "Q", "MR", "MR Q", "张", "Ann (host)", "* Ann", "EST",
]

fn pick(edit rng: Rng, choices: [Text]) -> Text { choices[rng.below(choices.size)] }

// Returns the placeholders and links of a well-formed pattern.
fn draw_pattern(edit rng: Rng) -> List<Text> {
  var fields: List<Text> = ["NAME"]
  if rng.below(4) == 0 { fields.push("RECIPIENT") }
  if rng.below(3) > 0 {
    fields.insert(rng.below(fields.size + 1), pick(edit rng, ["TIME", "TIME", "DATE", "DATETIME"]))
  }

  var pieces = List<Text>()
  for index, field in fields {
    if index > 0 or rng.below(2) == 0 { pieces.push(pick(edit rng, links)) }
    pieces.push(field)
  }

  has_text = rng.below(4) > 0
  if has_text or rng.below(2) == 0 { pieces.push(pick(edit rng, links)) }
  if has_text { pieces.push("TEXT") }
  pieces
}

// Fills in a pattern, and then damages the line a little.
fn draw_line(edit rng: Rng, pattern: [Text]) -> Text {
  var parts = List<Text>()
  for piece in pattern {
    if piece is "NAME" | "RECIPIENT" | "TEXT" {
      parts.push(pick(edit rng, names))
    } else if piece is "TIME" | "DATE" | "DATETIME" {
      parts.push(Stamp.all[rng.below(Stamp.all.size)].written)
      if rng.below(4) == 0 { parts.push(" EST") }
    } else {
      parts += piece.char_list().map(c => "{c}")
    }
  }

  for _ in 0..rng.below(4) {
    at = rng.below(parts.size + 1)
    match rng.below(5) {
      0 => if at < parts.size { parts.remove(at) }
      1 => parts.insert(at, pick(edit rng, links))
      2 => parts.insert(at, pick(edit rng, names))
      else => parts.insert(at, pick(edit rng, blank_runs))
    }
  }

  // The word keeps a second time from joining the first, in a form that the model doesn't know.
  if rng.below(4) == 0 {
    parts.push("Lee{pick(edit rng, links)}9:41{pick(edit rng, links)}")
  }

  parts.join("") + pick(edit rng, ["", "\n", "\r\n"])
}

// Returns whether the line fits.
fn expect_agreement(pattern: Str, line: Str) -> Bool {
  layout = Layout(pattern)
  expected = model_header(pattern, line)
  if real_header(layout, line) != expected { Log.line("{pattern} on {line}") }
  expect real_header(layout, line) == expected
  expect layout.fits(line) == (expected is not none)
  expect layout.header_size(line) == expected.map(fields => line.size - fields.words.size)
  expected is not none
}

fn compare_drawn(seed: u64, cases: Int) -> Int {
  var rng = random.new(seed), fitting = 0
  for _ in 0..cases {
    pattern = draw_pattern(edit rng)
    if expect_agreement(pattern.join(""), draw_line(edit rng, pattern)) { fitting += 1 }
  }

  fitting
}

test "the matcher agrees with the model" (seed: u64) { _ = compare_drawn(seed, 20) }

test "it agrees on many lines that fit, and on many that don't" {
  expect 5000 < compare_drawn(1, 20_000) < 15_000
}

test "a pattern is refused just if it's malformed" {
  pieces = ["", "NAME", "RECIPIENT", "TEXT", "TIME", "DATE", " ", ":"]
  var patterns: List<Text> = [""]
  for _ in 0..5 {
    patterns = patterns.flat_map(start => pieces.map(piece => "{start}{piece}"))
  }

  for pattern in patterns {
    layout = some(Layout(pattern)) catch _ { none }
    expect layout?.pattern == if is_well_formed(pattern) { some(pattern) } else { none }
  }
}
