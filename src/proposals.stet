// Guesses which layouts one line could be a header in. A wrong guess does no harm unless it recurs.

must only panic explicitly

import unicode
import ./blanks
import ./layouts { Layout }
import ./names
import ./stamps { Form, Stamp, is_link }

// What may enclose a name.
const enclosures: List<(Text, Text)> = [
  ("<", ">"),
  ("[", "]"),
  ("【", "】"),
  ("**", ":**"),
  ("**", "**"),
]

// What may follow a name, other than a colon. The likelier ones come first, and win a tie.
const separators: List<Text> = ["\t", " - ", " – ", " — ", " | ", "> ", ". "]

const full_width_colon = "\u{ff1a}"

// The search for a time after a name stops here, to keep long paragraphs cheap.
const most_bytes_before_stamp = 120

// No header has this much punctuation, and a longer layout would slow down every line of the file.
const most_bytes_in_pattern = 64

// This bounds the votes that a file can cast.
pub const most_patterns = 16

// Returns the patterns that the line suggests, likeliest first.
pub fn patterns(line: Str) -> List<Text> {
  claim result.size <= most_patterns

  visible = blanks.skip_invisible(line)
  text = blanks.trim(visible)
  if text.is_empty() or stamps.is_date_line(text) { return [] }

  var found = stamp_first(text)
  if found.is_empty() { found = name_first(text) + name_then_text(text) }
  found.retain(pattern => pattern.size <= most_bytes_in_pattern)
  if blanks.starts_blank(visible) { found.map(pattern => " {pattern}") } else { found }
}

// Reads a pattern that `patterns` returned.
pub fn layout_of(pattern: Str) -> Layout {
  Layout(pattern) catch _ { panic("every proposed pattern is well formed") }
}

fn stamp_first(text: Str) -> List<Text> {
  (opening, inside) = unicode.split_prefix_where(text, c => c is '[' | '(')
  stamp = read_stamp(opening, inside) else return []
  (link, rest) = unicode.split_prefix_where(stamp.rest, is_link)

  // The `--` of "21:41 -- Ann has left" marks a notice.
  if link.contains("--") { return [] }
  head = "{opening}{placeholder(stamp.form)}{tidy(link)}"
  if not rest.starts_with("From ") { return name_then_text(rest).map(tail => head + tail) }

  // Zoom writes "From Ann to Everyone:".
  name = rest.cut(':').0
  to = if name.contains(" to ") {
    " to RECIPIENT"
  } else if name.contains(" To ") {
    " To RECIPIENT"
  } else {
    ""
  }

  ["{head}From NAME{to}: TEXT"]
}

fn name_first(text: Str) -> List<Text> {
  (before, longest) = find_stamp(text) else return []

  // In "Bob 0:04 3/4, I think" no header can end after the 3/4, so it's one of Bob's words.
  stamp = if may_follow_header(split_closing(longest).1) {
    longest
  } else {
    stamps.read(text.last_bytes(text.size - before.size), :before_words) else return []
  }

  (name, link) = unicode.split_suffix_where(before, c => is_link(c) or c is '[' | '(' | '*' | '>')
  (closing, rest) = split_closing(stamp)
  opening = enclosures.first_where(pair => name.starts_with(pair.0))?.0 else ""

  // In "Ann: 10:30 suits me" the time is one of Ann's words.
  if name.is_empty() or (link.has(':') and closing.is_empty()) { return [] }
  if not may_follow_header(rest) { return [] }

  // One app may write "Ann 9:41" today and "Ann 1/5/21 9:41" for older messages.
  form = if stamp.form == :date_and_time { Form.time } else { stamp.form }

  // The first bracket of "Ann (host) 9:41" belongs to the name.
  own_link = link.trim_prefix(")").trim_prefix(if opening.is_empty() { "]" } else { "" })
  head = "{opening}NAME{tidy(own_link)}{placeholder(form)}{closing}"
  if rest.is_empty() and closing.is_empty() { return [head] }
  separator = separators.first_where(mark => mark.starts_with(" ") and rest.starts_with(mark))
  ["{head}{separator else " "}TEXT"]
}

// Returns the punctuation that closes a header after its stamp, and the rest of the line.
fn split_closing(stamp: Stamp) -> (Str, Str) {
  unicode.split_prefix_where(stamp.rest, c => c is ']' | ')' | ':' | '*')
}

fn may_follow_header(rest: Str) -> Bool { rest.is_empty() or blanks.starts_blank(rest) }

fn name_then_text(text: Str) -> List<Text> {
  for (opening, closing) in enclosures {
    inside = text.strip_prefix(opening) else continue
    (name, after) = inside.cut_text(closing)
    rest = after else continue

    // A line such as "[door slams]" is an aside, however often it comes back.
    if opening == "[" and rest.is_empty() and not names.look(name).is_proper() { return [] }
    enclosed = "{opening}NAME{closing}{if rest.starts_with(":") { ":" } else { "" }} TEXT"

    // With its stars, the label of "**Note:** …" would pass for a name, and tip the vote.
    if enclosed.has(':') and not names.look(name).may_be_name() { return [enclosed] }
    return [enclosed] + colon_patterns(text)
  }

  var found = colon_patterns(text)
  for separator in separators {
    if text.contains(separator) { found.push("NAME{separator}TEXT") }
  }

  if not text.has(':') { found.push("NAME") }
  found
}

fn colon_patterns(text: Str) -> List<Text> {
  if text.cut(':').0.contains(full_width_colon) { return ["NAME{full_width_colon}TEXT"] }
  rest = text.cut(':').1 else return []
  next = blanks.first_char(rest) else return ["NAME: TEXT"]
  if blanks.is_blank(next) { return ["NAME: TEXT"] }

  // These are the colons of 10:30 and https://.
  if next.is_digit() or next == '/' { [] } else { ["NAME:TEXT"] }
}

// Finds the first stamp that starts a word, and returns it with the text before it.
fn find_stamp(text: Str) -> (Str, Stamp)? {
  var rest = text
  while text.size - rest.size < most_bytes_before_stamp {
    c = try rest.next_char()
    if not (blanks.is_blank(c) or c is '[' | '(') { continue }
    before = blanks.before(text, rest)
    if read_stamp(before, rest) is some(stamp) { return (before, stamp) }
  }

  none
}

// Reads a stamp that starts the text, which follows `before` on its line.
fn read_stamp(before: Str, text: Str) -> Stamp? {
  from text

  // A day with no number is likelier to be someone's name than part of a header.
  stamp = try stamps.read(text)
  if not stamp.has_number() { return none }

  // Brackets are counted last, as this is tried at each word of a line.
  if layouts.open_brackets(before) > 0 { stamps.read(text, :in_brackets) } else { stamp }
}

// Writes each run of blanks as one space, so that alignment doesn't make a layout look new.
fn tidy(link: Str) -> Text {
  var tidied = ""
  for c in link.chars {
    if not blanks.is_blank(c) {
      tidied.push_char(c)
    } else if not tidied.ends_with(" ") {
      tidied.add(" ")
    }
  }

  tidied
}

table placeholder(form: Form) -> Str {
  :time          => "TIME"
  :date          => "DATE"
  :date_and_time => "DATETIME"
}
