// A layout is the arrangement of name, time and punctuation that starts a turn. This module reads
// one from a pattern, and decides whether a line fits it.

part slips

must only panic explicitly

import unicode
import ./blanks
import ./grammar { Seen }
import ./stamps { Form, Place, Stamp, Zones }
import ./vocabulary

type Piece =
  | mark(Text)                    // exactly this text
  | gap                           // any blanks, or the end of the line
  | tab                           // blanks that include a tab
  | indentation(needs_tab: Bool)  // any blanks, or nothing if no tab is needed
  | stamp(Form, Place)
  | line_end

pub type Layout {
  pub readonly pattern: Text,
  before_name: List<Piece>,
  after_name: List<Piece>,
  after_recipient: List<Piece>?,
}

Layout is Equal

pub Layout is Shown {
  fn text(self) -> Text { @pattern }
}

// The start of a line that fits a layout. `size` is its length in bytes.
pub data Header { name: Str, recipient: Str?, stamp: Stamp?, size: Size }

pub type PatternError = no_name | misplaced(placeholder: Text)

pub PatternError is Shown {
  fn text(self) -> Text {
    match self {
      :no_name => "the pattern has no NAME"
      :misplaced(placeholder) => "{placeholder} is repeated or out of place in the pattern"
    }
  }
}

type Placeholder = Text where it.size > 0

// DATETIME has to come before DATE, which it starts with.
const placeholders: List<Placeholder> = ["NAME", "RECIPIENT", "TEXT", "DATETIME", "DATE", "TIME"]

pub const marker_characters = ascii_set("-<>*=!")

// What may close a name, but is common within one too, as in "Dr. Lee" or "Acme - Ann".
pub const marks_within_names: List<Text> = [".", "-", "–", "—"]

// What may take the place of a pattern's TEXT if every turn opens with a time, strictest first.
const timed_endings: List<Text> = [
  "TIME", "TIME - TEXT", "TIME – TEXT", "TIME — TEXT", "TIME | TEXT", "TIME TEXT",
]

// Reads a pattern such as "[TIME] NAME: TEXT". README.md gives the rules.
pub fn Layout.new(pattern: Str) -> Layout fails PatternError {
  claim succeeds == grammar.is_well_formed(pattern)

  var before_name: List<Piece>? = none, after_name: List<Piece>? = none
  var pieces = List<Piece>(), has_stamp = false, has_text = false, rest = pattern
  while not rest.is_empty() {
    spec seen = Seen {
      name: before_name is not none,
      recipient: after_name is not none,
      stamp: has_stamp,
      is_touching: before_name is not none and pieces.is_empty(),
    }

    invariant grammar.is_well_formed(pattern)
      == if has_text { rest.is_empty() and seen.name } else { grammar.completes(rest, seen) }
    decreases rest.size

    if has_text { fail :misplaced("TEXT") }
    (token, after) = next_token(rest)
    proof if not grammar.starts_placeholder(rest) { grammar.skip_marks(rest, token.size, seen) }

    // Without something after it, nothing would say where a name ends.
    is_touching_name = before_name is not none and pieces.is_empty()
    match token {
      "NAME" => {
        if before_name is not none { fail :misplaced(token) }
        before_name = replace(edit pieces, [])
      }
      "RECIPIENT" => {
        if before_name is none or after_name is not none or is_touching_name {
          fail :misplaced(token)
        }

        after_name = replace(edit pieces, [])
      }
      "TEXT" => {
        if is_touching_name { fail :misplaced(token) }
        has_text = true
      }
      "TIME" | "DATE" | "DATETIME" => {
        if has_stamp { fail :misplaced(token) }
        has_stamp = true
        pieces.push(:stamp(form_of(token), place_of(token, pattern)))
      }
      else => pieces.push(punctuation(token, rest.size == pattern.size))
    }

    rest = after
  }

  opening = before_name else fail :no_name
  if not has_text { pieces.push(:line_end) }
  match after_name {
    some(link) => Layout {
      pattern,
      before_name: opening,
      after_name: link,
      after_recipient: pieces,
    }
    none => Layout { pattern, before_name: opening, after_name: pieces, after_recipient: none }
  }
}

// Returns the placeholder, the run of blanks or the run of other marks that starts the text, and
// what follows it.
fn next_token(text: Str) -> (Str, Str) {
  require not text.is_empty()
  claim result.1.size < text.size
  spec size = result.0.size
  claim result.0.bytes + result.1.bytes == text.bytes
  claim if grammar.starts_placeholder(text) {
    result.0 is "NAME" | "RECIPIENT" | "TEXT" | "DATETIME" | "DATE" | "TIME"
      and (result.0 != "DATE" or not text.starts_with("DATETIME"))
  } else {
    every at in 0..size { not grammar.starts_placeholder(text.bytes[at..]) }
  }

  rest = after_placeholder(text) else after_run(text)
  (blanks.before(text, rest), rest)
}

fn after_run(text: Str) -> Str {
  require not text.is_empty()
  proved require not grammar.starts_placeholder(text)
  claim result.size < text.size
  spec size = text.size - result.size
  claim result.bytes == text.bytes[size..]
  claim every at in 0..size { not grammar.starts_placeholder(text.bytes[at..]) }

  is_blank = blanks.starts_blank(text)
  var rest = text
  while rest.next_char() is not none {
    invariant rest.size <= text.size and rest.bytes == text.bytes[text.size - rest.size..]
    invariant every at in 0..=text.size - rest.size {
      not grammar.starts_placeholder(text.bytes[at..])
    }

    if blanks.starts_blank(rest) != is_blank or after_placeholder(rest) is not none { break }
  }

  rest
}

fn after_placeholder(text: Str) -> Str? {
  from text
  claim (result is not none) == grammar.starts_placeholder(text)
  claim if result is some(rest) { rest.size < text.size }

  text.strip_prefix(try placeholders.first_where(word => text.starts_with(word)))
}

table form_of(placeholder: Str) -> Form {
  "DATETIME" => :date_and_time
  "DATE"     => :date
  else       => :time
}

fn place_of(placeholder: Str, pattern: Str) -> Place {
  (before, rest) = pattern.cut_text(placeholder)
  after = rest else ""

  // One bracket is enough, since the other may be part of the name, as in "Ann (host, 0:03)".
  place = place_after(before, is_closed: open_brackets(after) < 0)
  if place != :elsewhere { return place }

  // A tab that the pattern asks for marks the end of the stamp, as punctuation would.
  if blanks.skip(after) == "TEXT" and not after.has('\t') { :before_words } else { :elsewhere }
}

// Returns the place of a stamp that follows this much of a line or a pattern. `is_closed` is true
// if a bracket closes after the stamp.
pub fn place_after(before: Str, is_closed: Bool = false) -> Place {
  is_first = blanks.is_all_blank(before)
  if open_brackets(before) <= 0 and not is_closed {
    return if is_first { :line_start } else { :elsewhere }
  }

  if is_first or before.bytes.last() is some('[' | '(') { :after_bracket } else { :in_brackets }
}

// Counts the square and round brackets that the text opens, less those that it closes.
fn open_brackets(text: Str) -> Int {
  text.bytes.count(byte => byte is '[' | '(') - text.bytes.count(byte => byte is ']' | ')')
}

fn punctuation(token: Str, is_first: Bool) -> Piece {
  if not blanks.starts_blank(token) { return :mark(token) }
  has_tab = token.has('\t')
  if is_first { :indentation(has_tab) } else if has_tab { :tab } else { :gap }
}

// Returns true if the line starts with a header in this layout, whoever it names.
pub fn Layout.fits(self, line: Str) -> Bool { @header(line) is not none }

// Returns the size in bytes of that header, with the blanks after it.
pub fn Layout.header_size(self, line: Str) -> Size? { @header(line)?.size }

// These let the package's claims speak of the parts of a line's header.
pub spec fn Layout.name_in(self, line: Str) -> Str? { @header(line)?.name }
pub spec fn Layout.recipient_in(self, line: Str) -> Str? { @header(line)?.recipient }
pub spec fn Layout.time_in(self, line: Str) -> Str? { @header(line)?.stamp?.text }

internal fn Layout.header(self, line: Str) -> Header? {
  from line
  claim if result is some(header) { line.is_boundary(header.size) }

  opening = try read_pieces(blanks.skip_invisible(line), @before_name, @zones_in(line))
  if @before_name.is_empty() and blanks.starts_blank(opening.rest) { return none }
  (name, after_name) = try read_field(opening.rest, @after_name)
  if starts_with_marker(name) or (@needs_capitals() and not stands_alone(name)) { return none }

  var recipient: Str? = none, rest = after_name.rest, stamp = opening.stamp else after_name.stamp
  if @after_recipient is some(closing) {
    (field, after) = try read_field(rest, closing)
    recipient = field
    rest = after.rest
    stamp = stamp else after.stamp
  }

  Header { name, recipient, stamp, size: blanks.before(line, blanks.skip(rest)).size }
}

// Returns the zones that the line's leading time may take, and still leave it a name.
fn Layout.zones_in(self, line: Str) -> Zones {
  if @has_zone_for_name(line) { :unambiguous } else { :any_kind }
}

// Returns true if the line would have no name were its time to take an ambiguous zone, as in
// "0:04 JST: Where?".
internal fn Layout.has_zone_for_name(self, line: Str) -> Bool {
  if not @has_stamp_next_to_name() { return false }
  start = blanks.skip_invisible(line)
  opening = read_pieces(start, @before_name, zones: :unambiguous) else return false
  rest = stamps.after_ambiguous_zone(opening.rest) else return false
  if read_closing(rest, @after_name) is none { return false }

  // After a tab, for one, the JST isn't a zone at all.
  if read_pieces(start, @before_name)?.rest == opening.rest { return false }

  // Blanks may part a time from a name too, as in "9:41 EST\tAnn\thi".
  @after_name.any(piece => piece is :mark(_)) or read_field(rest, @after_name) is none
}

// Returns true if only blanks come between a leading time and the name.
internal fn Layout.has_stamp_next_to_name(self) -> Bool {
  @before_name.last_where(piece => piece is not :gap) is some(:stamp(_, _))
}

// If the layout has its time before the name, reads that much of a line. Returns the time, and the
// size in bytes of what was read.
internal fn Layout.leading_stamp(self, line: Str) -> (Stamp, Size)? {
  from line
  claim if result is some((_, size)) { line.is_boundary(size) }

  // This leaves out the `<` of "TIME <NAME>", and the `From` of "TIME From NAME".
  at = try @find_leading_stamp()
  end = at + 1 + (@before_name[at + 1..].find_where(opens_name) else @before_name.size - at - 1)
  pieces = @before_name[..end]

  // The JST of "0:04 JST:hi" is no zone if the layout needs a space after its time.
  found = try (read_pieces(line, pieces) else read_pieces(line, pieces, zones: :unambiguous))
  (try found.stamp, blanks.before(line, found.rest).size)
}

// Returns what follows that time, even if the layout's punctuation doesn't.
internal fn Layout.after_leading_stamp(self, line: Str) -> Str? {
  from line

  at = try @find_leading_stamp()
  (try read_pieces(line, @before_name[..at + 1], @zones_in(line))).rest
}

internal fn Layout.has_leading_stamp(self) -> Bool { @find_leading_stamp() is not none }

// Returns the PM of "0:04 PM: hi", where the last word of the time stands as the name should.
internal fn Layout.name_ending_stamp(self, line: Str) -> Str? {
  from line

  at = try @find_leading_stamp()
  if not @has_stamp_next_to_name() { return none }
  found = try read_pieces(line, @before_name[..at + 1], zones: :unambiguous)
  word = try (try found.stamp).text.words().last()
  if not word.chars.all(c => unicode.is_letter(c)) { return none }
  if read_pieces(found.rest, @after_name) is none { none } else { word }
}

// Returns the name in a line that fits but for its bullet or ornament, as "* Mum *: hi" may.
internal fn Layout.ornamented_name(self, line: Str) -> Str? {
  from line

  opening = try read_pieces(blanks.skip_invisible(line), @before_name)
  (name, _) = try read_field(opening.rest, @after_name)
  if starts_with_marker(name) { name } else { none }
}

fn Layout.find_leading_stamp(self) -> Size? {
  @before_name.find_where(piece => piece is :stamp(_, _))
}

fn opens_name(piece: Piece) -> Bool { piece is :mark("<" | "[" | "**" | "From") }

// Returns the layouts that also have a time where this one's words start.
internal fn Layout.with_opening_time(self) -> List<Layout> {
  head = @pattern.strip_suffix("TEXT") else return []
  var patterns = timed_endings.map(ending => "{head}{ending}")

  // "NAME:TEXT" allows blanks before the words, but "NAME:TIME" has to ask for them.
  if head.trim_end() == head { patterns += timed_endings.map(ending => "{head} {ending}") }

  // A second time is refused, so a layout that has one gives none.
  patterns.filter_map(pattern => some(Layout(pattern)) catch _ { none })
}

// Undoes `with_opening_time`, if the time follows the name's colon or tab.
internal fn Layout.without_opening_time(self) -> Layout? {
  ending = try timed_endings.first_where(ending => @pattern.ends_with(ending))
  plain = Layout("{@pattern.trim_suffix(ending)}TEXT") catch _ { return none }
  if plain.has_colon_after_name() or plain.after_name.has(:tab) { plain } else { none }
}

// Counts what a line needs in order to fit, apart from a name.
internal fn Layout.landmarks(self) -> Int {
  @before_name.sum(weight) + @after_name.sum(weight) + (@after_recipient else []).sum(weight)
}

table weight(piece: Piece) -> Int {
  :tab or :stamp(:date_and_time, _)    => 2
  :mark(_) or :stamp(_, _)             => 1
  :gap or :indentation(_) or :line_end => 0
}

// Returns true if ordinary writing hardly ever fits this layout by chance.
internal fn Layout.is_distinctive(self) -> Bool { @landmarks() >= 3 }

// Returns true if a time and a sentence are likely to fit, as "[0:07] Yeah. We moved" does.
internal fn Layout.fits_timed_speech(self) -> Bool {
  @has_leading_stamp() and @after_name.all(may_be_within_name)
}

fn may_be_within_name(piece: Piece) -> Bool {
  if piece is :mark(mark) { marks_within_names.has(mark) } else { piece is :gap | :line_end }
}

// If a period or a dash is all that closes this layout's names, returns the parts of a longer name
// on each side of it, such as "Dr" and "Lee".
internal fn Layout.cut_name(self, name: Str) -> (Str, Str)? {
  from name

  if not (@after_name.all(may_be_within_name) and @after_name.any(piece => piece is :mark(_))) {
    return none
  }

  (first, after) = try read_field(name, @after_name)
  if after.rest.is_empty() { none } else { (first, after.rest) }
}

// Returns true if the headers have a time or a date. A DATETIME is spelled with both.
internal fn Layout.has_stamp(self) -> Bool {
  @pattern.contains("TIME") or @pattern.contains("DATE")
}

internal fn Layout.is_irc(self) -> Bool { @pattern.contains("<NAME>") }

internal fn Layout.has_colon_after_name(self) -> Bool {
  @pattern.cut_text("NAME").1 is some(rest) and rest.chars.any(c => c is ':' | '\u{ff1a}')
}

// Zoom may give a recipient in only some headers. Returns true for the name that this layout finds
// in one of the other kind, as in "From Ann to Bob: hi" or "From Ann: off to town: bye".
internal fn Layout.overruns_sender(self, name: Str) -> Bool {
  @pattern.contains("From NAME")
    and (name.contains(" to ") or name.contains(" To ") or name.has(':'))
}

// Every sentence ends with a period, and every line ends. So if nothing else marks a name, it has
// to be in capitals, as in "Q. Where were you?".
fn Layout.needs_capitals(self) -> Bool {
  @before_name.all(piece => piece is :indentation(_))
    and @after_name.all(piece => piece is :mark(".") | :gap | :line_end)
}

fn stands_alone(name: Str) -> Bool {
  is_in_capitals(name)
    and not (name.words().last() is some(last) and vocabulary.titles.has(last.lower_ascii()))
}

pub fn is_in_capitals(name: Str) -> Bool {
  name.chars.any(c => unicode.is_upper(c)) and not name.chars.any(c => unicode.is_lower(c))
}

// Returns true if the first word is a bullet, or an ornament such as `***`, `-!-` or `-->`.
pub fn starts_with_marker(text: Str) -> Bool {
  rest = text.trim_start_chars(marker_characters)
  rest.size < text.size and (rest.is_empty() or blanks.starts_blank(rest))
}

// Returns true for the colon of 10:30, https:// or C:\Users, given the text on each side of it.
pub fn is_inner_colon(before: Str, after: Str) -> Bool {
  after.starts_with("//")
    or after.starts_with("\\")
    or (before.bytes.last() is some('0'..='9') and after.get(0) is some('0'..='9'))
}

// Returns true if the header ends with such a colon, so that its line may fit only by chance.
pub fn Header.ends_with_inner_colon(self, line: Str) -> Bool {
  head = line.first_bytes(@size)
  head.strip_suffix(":") is some(before)
    and is_inner_colon(before, line.last_bytes(line.size - head.size))
}

data Progress { rest: Str, stamp: Stamp? }

// Reads the shortest name that `closing` follows. Blanks around the name aren't part of it.
fn read_field(text: Str, closing: [Piece]) -> (Str, Progress)? {
  from text

  start = blanks.skip(text)
  var rest = start
  while rest.next_char() is some(c) {
    // Trying again inside a run of blanks would take quadratic time.
    if blanks.is_blank(c) { continue }
    if read_closing(rest, closing) is some(after) { return (blanks.before(start, rest), after) }
  }

  none
}

fn read_closing(text: Str, closing: [Piece]) -> Progress? {
  from text

  read_pieces(if closing.first() is some(:mark(_)) { blanks.skip(text) } else { text }, closing)
}

fn read_pieces(text: Str, pieces: [Piece], zones: Zones = :any_kind) -> Progress? {
  from text

  var rest = text, stamp: Stamp? = none
  for piece in pieces {
    match piece {
      :mark(mark) => rest = try blanks.skip_invisible(rest).strip_prefix(mark)
      :indentation(false) => rest = blanks.skip(rest)
      :gap => {
        if not (rest.is_empty() or blanks.starts_blank(rest)) { return none }
        rest = blanks.skip(rest)
      }
      :tab | :indentation(true) => {
        after = blanks.skip(rest)
        if not blanks.before(rest, after).has('\t') { return none }
        rest = after
      }
      :line_end => {
        rest = blanks.skip(rest)
        if not rest.is_empty() { return none }
      }
      :stamp(wanted, place) => {
        start = blanks.skip_invisible(rest)
        var found = try stamps.read(start, place, zones)

        // The 3/4 of "Ann 21:41 3/4 hi" is no word if the pattern needs a date.
        if place == :before_words and not accepts(wanted, found.form) {
          found = try stamps.read(start)
        }

        if not accepts(wanted, found.form) { return none }
        rest = found.rest
        stamp = found
      }
    }
  }

  Progress { rest, stamp }
}

// TIME allows a date too, since some apps add one only to older messages.
fn accepts(wanted: Form, found: Form) -> Bool {
  wanted == found or (wanted == :time and found == :date_and_time)
}
