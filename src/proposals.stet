// Guesses which layouts one line could be a header in. A wrong guess does no harm unless it recurs.

must only panic explicitly

import ./blanks
import ./grammar
import ./layouts { Layout }
import ./names
import ./stamps { Form, Stamp, Zones, is_link }
import ./typography

// What may enclose a name.
const enclosures: List<(Text, Text)> = [
  ("<", ">"),
  ("[", "]"),
  ("【", "】"),
  ("**", ":**"),
  ("**", "**"),
]

// What may follow a name, other than a colon. The likelier ones come first, and win a tie.
const separators: List<Text> = ["\t", " - ", " – ", " — ", " | ", "> ", ". "]

const full_width_colon = "\u{ff1a}"

// The search for a time after a name stops here, to keep long paragraphs cheap.
const most_bytes_before_stamp = 120

// No header has this much punctuation, and a longer layout would slow down every line of the file.
const most_bytes_in_pattern = 64

// This bounds the votes that a file can cast.
pub const most_patterns = 16

// Returns the patterns that the line suggests, likeliest first.
pub fn patterns(line: Str) -> List<Text> {
  claim result.size <= most_patterns
  claim every pattern in result { grammar.is_well_formed(pattern) }

  visible = blanks.skip_invisible(line)
  text = blanks.trim(visible)
  if text.is_empty() { return [] }

  is_date_line = stamps.is_date_line(text)
  var found = if is_date_line { List<Text>() } else { stamp_first(text) }
  if zone_as_name(text) is some(pattern) and not found.has(pattern) {
    found.insert(if pattern.has(':') { 0 } else { found.size }, pattern)
  }

  if found.is_empty() and not is_date_line { found = name_first(text) + name_then_text(text) }
  found.retain(pattern => pattern.size <= most_bytes_in_pattern)
  prove every pattern in found { grammar.is_well_formed(" " + pattern) } by {
    grammar.skip_punctuation(" ", pattern, grammar.Seen {})
  }

  if blanks.starts_blank(visible) { found.map(pattern => " {pattern}") } else { found }
}

// Reads a pattern that `patterns` returned.
pub fn layout_of(pattern: Str) -> Layout {
  proved require grammar.is_well_formed(pattern)

  Layout(pattern) catch _ { never }
}

// Returns the pattern in which the JST of "0:04 JST: Where?" is the name. If a colon closes that
// name it's the likeliest pattern, and otherwise the least likely.
fn zone_as_name(text: Str) -> Text? {
  claim if result is some(pattern) { grammar.is_well_formed(pattern) }

  (opening, inside) = split_opening(text)
  stamp = try stamps.read(inside, stamps.place_after(opening), zones: :unambiguous)
  if stamps.after_ambiguous_zone(blanks.skip(stamp.rest)) is none { return none }
  found = stamp_first(text, zones: :unambiguous)
  try found.first_where(pattern => layout_of(pattern).has_zone_for_name(text))
}

fn split_opening(text: Str) -> (Str, Str) {
  claim grammar.is_punctuation(result.0)

  rest = text.trim_start_chars(ascii_set("[("))
  (blanks.before(text, rest), rest)
}

fn stamp_first(text: Str, zones: Zones = :any_kind) -> List<Text> {
  claim result.size < most_patterns
  claim every pattern in result { grammar.is_well_formed(pattern) }

  (opening, inside) = split_opening(text)
  stamp = read_stamp(opening, inside, zones) else return []
  (link, rest) = split_link(stamp.rest)

  // The `--` of "21:41 -- Ann has left" marks a notice.
  if link.contains("--") { return [] }
  head = "{opening}{placeholder(stamp.form)}{tidy(link)}"
  tails = if rest.starts_with("From ") { [from_name(rest)] } else { name_then_text(rest) }
  prove every tail in tails { grammar.is_well_formed(head + tail) } by {
    grammar.stamp_first(opening, placeholder(stamp.form), tidy(link), tail)
  }

  tails.map(tail => head + tail)
}

// Zoom writes "From Ann to Everyone:".
fn from_name(text: Str) -> Text {
  claim grammar.is_untimed(result)

  name = text.cut(':').0
  if name.contains(" to ") { return "From NAME to RECIPIENT: TEXT" }
  if name.contains(" To ") { "From NAME To RECIPIENT: TEXT" } else { "From NAME: TEXT" }
}

fn name_first(text: Str) -> List<Text> {
  claim result.size <= 1
  claim every pattern in result { grammar.is_well_formed(pattern) }

  (before, longest) = find_stamp(text) else return []

  // In "Bob 0:04 3/4, I think" no header can end after the 3/4, so it's one of Bob's words.
  stamp = if may_follow_header(split_closing(longest).1) {
    longest
  } else {
    stamps.read(text.last_bytes(text.size - before.size), :before_words) else return []
  }

  (name, link) = split_last_link(before)
  (closing, rest) = split_closing(stamp)
  opening = enclosures.first_where(pair => name.starts_with(pair.0))?.0 else ""

  // In "Ann: 10:30 suits me" the time is one of Ann's words.
  if name.is_empty() or (link.has(':') and closing.is_empty()) { return [] }
  if not may_follow_header(rest) { return [] }

  // One app may write "Ann 9:41" today and "Ann 1/5/21 9:41" for older messages.
  form = if stamp.form == :date_and_time { Form.time } else { stamp.form }

  // The first bracket of "Ann (host) 9:41" belongs to the name.
  own_link = link.trim_prefix(")").trim_prefix(if opening.is_empty() { "]" } else { "" })
  head = "{opening}NAME{tidy(own_link)}{placeholder(form)}{closing}"
  proof grammar.name_first(opening, tidy(own_link), placeholder(form), closing, "")
  if rest.is_empty() and closing.is_empty() { return [head] }
  separator = separators.first_where(mark => mark.starts_with(" ") and rest.starts_with(mark))
  proof grammar.name_first(
    opening,
    tidy(own_link),
    placeholder(form),
    closing + (separator else " "),
    "TEXT",
  )
  ["{head}{separator else " "}TEXT"]
}

// Returns the punctuation that closes a header after its stamp, and the rest of the line.
fn split_closing(stamp: Stamp) -> (Str, Str) {
  claim grammar.is_punctuation(result.0)

  rest = stamp.rest.trim_start_chars(ascii_set("]):*"))
  (blanks.before(stamp.rest, rest), rest)
}

// Returns the punctuation and blanks that start the text, and the rest.
fn split_link(text: Str) -> (Str, Str) {
  claim grammar.is_punctuation(result.0)

  var rest = text, ahead = text
  while ahead.next_char() is some(c) and is_link(c) { rest = ahead }

  (blanks.before(text, rest), rest)
}

// Returns the name in what comes before a stamp, and the punctuation and blanks after it.
fn split_last_link(text: Str) -> (Str, Str) {
  claim grammar.is_punctuation(result.1)

  var rest = text, link = text
  while rest.next_char() is some(c) {
    invariant rest.size <= link.size and rest.bytes == link.bytes[link.size - rest.size..]
    invariant grammar.is_punctuation(link.bytes[..link.size - rest.size])

    if not (is_link(c) or c is '[' | '(' | '*' | '>') { link = rest }
  }

  (blanks.before(text, link), link)
}

fn may_follow_header(rest: Str) -> Bool { rest.is_empty() or blanks.starts_blank(rest) }

fn name_then_text(text: Str) -> List<Text> {
  claim result.size < most_patterns
  claim every pattern in result { grammar.is_untimed(pattern) }

  for (opening, closing) in enclosures {
    inside = text.strip_prefix(opening) else continue
    (name, after) = inside.cut_text(closing)
    rest = after else continue

    // A line such as "[door slams]" is an aside, however often it comes back.
    if opening == "[" and rest.is_empty() and not names.look(name).is_proper() { return [] }
    link = "{closing}{if rest.starts_with(":") { ":" } else { "" }}"

    // Words may touch a colon, but "[a link](url)" and "<b>bold" are no headers.
    gap = if link.has(':') and not may_follow_header(rest.trim_prefix(":")) { "" } else { " " }
    enclosed = "{opening}NAME{link + gap}TEXT"
    proof grammar.name_then_text(opening, link + gap)

    // With its stars, the label of "**Note:** …" would pass for a name, and tip the vote.
    if enclosed.has(':') and not names.look(name).may_be_name() { return [enclosed] }
    return [enclosed] + colon_patterns(text)
  }

  var found = colon_patterns(text)
  for separator in separators {
    proof grammar.name_then_text("", separator)
    if text.contains(separator) { found.push("NAME{separator}TEXT") }
  }

  if not text.has(':') { found.push("NAME") }
  found
}

fn colon_patterns(text: Str) -> List<Text> {
  claim result.size <= 1
  claim every pattern in result { grammar.is_untimed(pattern) }

  if text.cut(':').0.contains(full_width_colon) { return ["NAME{full_width_colon}TEXT"] }
  (before, after) = text.cut(':')
  rest = after else return []
  if rest.is_empty() or blanks.starts_blank(rest) { return ["NAME: TEXT"] }
  if typography.is_inner_colon(before, rest) { [] } else { ["NAME:TEXT"] }
}

// Finds the first stamp that starts a word, and returns it with the text before it.
fn find_stamp(text: Str) -> (Str, Stamp)? {
  var rest = text
  while text.size - rest.size < most_bytes_before_stamp {
    c = try rest.next_char()
    if not (blanks.is_blank(c) or c is '[' | '(') { continue }
    before = blanks.before(text, rest)
    stamp = read_stamp(before, rest) else continue
    return overlapping_stamp(text, stamp) else (before, stamp)
  }

  none
}

// The "1 May" of "Speaker 1 May 5, 2021 9:41" takes a word of the name. Returns the stamp that
// starts at a date's second word, if it goes further, and has a time or ends the line.
fn overlapping_stamp(text: Str, date: Stamp) -> (Str, Stamp)? {
  from text

  if date.form != :date { return none }
  rest = text.last_bytes(date.rest.size + (try date.text.cut(' ').1).size)
  before = blanks.before(text, rest)
  stamp = try read_stamp(before, rest)
  is_whole = stamp.form == :date_and_time or stamp.rest.is_empty()
  if is_whole and stamp.rest.size < date.rest.size { (before, stamp) } else { none }
}

// Reads a stamp that starts the text, which follows `before` on its line.
fn read_stamp(before: Str, text: Str, zones: Zones = :any_kind) -> Stamp? {
  from text

  // A day with no number is likelier to be someone's name than part of a header.
  stamp = try stamps.read(text, :elsewhere, zones)
  if not stamp.has_number() { return none }

  // Brackets are counted last, as this is tried at each word of a line. With none, only a date can
  // reach any further.
  place = stamps.place_after(before)
  if place.has_spans or stamp.form == :date { stamps.read(text, place, zones) } else { stamp }
}

// Writes each run of blanks as one space, so that alignment doesn't make a layout look new.
fn tidy(link: Str) -> Text {
  claim if grammar.is_punctuation(link) { grammar.is_punctuation(result) }

  var tidied = ""
  for c in link.chars {
    if not blanks.is_blank(c) {
      tidied.push_char(c)
    } else if not tidied.ends_with(" ") {
      tidied.add(" ")
    }
  }

  tidied
}

table placeholder(form: Form) -> Str {
  :time          => "TIME"
  :date          => "DATE"
  :date_and_time => "DATETIME"
}
