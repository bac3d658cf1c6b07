// A layout is the arrangement of name, time and punctuation that starts a turn. This file has the
// type, and what the rules ask about one. The part `patterns` reads one from a pattern, `matching`
// decides whether a line fits it, and `slips` whether a line nearly does.

part patterns, matching, slips

must only panic explicitly

import unicode
import ./blanks
import ./grammar { Seen }
import ./stamps { Form, Place, Stamp, Zones }
import ./typography
import ./vocabulary

type Piece =
  | mark(Text)                    // exactly this text
  | gap                           // any blanks, or the end of the line
  | tab                           // blanks that include a tab
  | indentation(needs_tab: Bool)  // any blanks, or nothing if no tab is needed
  | stamp(Form, Place)
  | line_end

// No rule searches the pattern's text. `Layout.new` reads it into the other fields, and a question
// about a layout has a name in this file, and is answered from those.
pub type Layout {
  pub readonly pattern: Text,
  before_name: List<Piece>,
  after_name: List<Piece>,
  after_recipient: List<Piece>?,
  internal readonly has_stamp: Bool,  // The headers have a time or a date.
  internal readonly has_text: Bool,   // Words may follow on a header's line.
  internal readonly is_irc: Bool,     // The name is in angle brackets.
  is_zoom: Bool,                      // The name follows "From".
  bracket_after_stamp: u8?,           // the first square or round one that closes
}
  claim @has_text == @pattern.ends_with("TEXT")
  claim @is_irc == @pattern.contains("<NAME>")

Layout is Equal

pub Layout is Shown {
  fn text(self) -> Text { @pattern }
}

// The start of a line that fits a layout. `size` is its length in bytes.
pub data Header { name: Str, recipient: Str?, stamp: Stamp?, size: Size }

pub type PatternError = no_name | misplaced(placeholder: Text)

pub PatternError is Shown {
  fn text(self) -> Text {
    match self {
      :no_name => "the pattern has no NAME"
      :misplaced(placeholder) => "{placeholder} is repeated or out of place in the pattern"
    }
  }
}

// What may close a name, but is common within one too, as in "Dr. Lee" or "Acme - Ann".
pub const marks_within_names: List<Text> = [".", "-", "–", "—"]

// Returns true if the line starts with a header in this layout, whoever it names.
pub fn Layout.fits(self, line: Str) -> Bool { @header(line) is not none }

// Returns the size in bytes of that header, with the blanks after it.
pub fn Layout.header_size(self, line: Str) -> Size? { @header(line)?.size }

// These let the package's claims speak of the parts of a line's header.
pub spec fn Layout.name_in(self, line: Str) -> Str? { @header(line)?.name }
pub spec fn Layout.recipient_in(self, line: Str) -> Str? { @header(line)?.recipient }
pub spec fn Layout.time_in(self, line: Str) -> Str? { @header(line)?.stamp?.text }

// Returns true if only blanks come between a leading time and the name.
internal fn Layout.has_stamp_next_to_name(self) -> Bool {
  @before_name.last_where(piece => piece is not :gap) is some(:stamp(_, _))
}

internal fn Layout.has_leading_stamp(self) -> Bool { @find_leading_stamp() is not none }

fn Layout.find_leading_stamp(self) -> Size? {
  @before_name.find_where(piece => piece is :stamp(_, _))
}

// Counts what a line needs in order to fit, apart from a name.
internal fn Layout.landmarks(self) -> Int {
  @before_name.sum(weight) + @after_name.sum(weight) + (@after_recipient else []).sum(weight)
}

table weight(piece: Piece) -> Int {
  :tab or :stamp(:date_and_time, _)    => 2
  :mark(_) or :stamp(_, _)             => 1
  :gap or :indentation(_) or :line_end => 0
}

// Returns true if ordinary writing hardly ever fits this layout by chance.
internal fn Layout.is_distinctive(self) -> Bool { @landmarks() >= 3 }

// Returns true if a time and a sentence are likely to fit, as "[0:07] Yeah. We moved" does.
internal fn Layout.fits_timed_speech(self) -> Bool {
  @has_leading_stamp() and @after_name.all(may_be_within_name)
}

fn may_be_within_name(piece: Piece) -> Bool {
  if piece is :mark(mark) { marks_within_names.has(mark) } else { piece is :gap | :line_end }
}

// Returns true if a header has a colon anywhere, apart from a full-width one or those of its time.
internal fn Layout.has_colon(self) -> Bool {
  has_mark(@before_name, ":") or @has_mark_after_name(":")
}

// Here a full-width colon counts too.
internal fn Layout.has_colon_after_name(self) -> Bool {
  @has_mark_after_name(":") or @has_mark_after_name("\u{ff1a}")
}

internal fn Layout.closes_name_with_period(self) -> Bool {
  @after_name.first() is some(:mark(mark)) and mark.starts_with(".")
}

fn Layout.has_mark_after_name(self, wanted: Str) -> Bool {
  has_mark(@after_name, wanted) or (@after_recipient is some(closing) and has_mark(closing, wanted))
}

fn has_mark(pieces: [Piece], wanted: Str) -> Bool {
  pieces.any(piece => piece is :mark(mark) and mark.contains(wanted))
}

// Zoom may give a recipient in only some headers. Returns true for the name that this layout finds
// in one of the other kind, as in "From Ann to Bob: hi" or "From Ann: off to town: bye".
internal fn Layout.overruns_sender(self, name: Str) -> Bool {
  @is_zoom and (name.contains(" to ") or name.contains(" To ") or name.has(':'))
}

// Every sentence ends with a period, and every line ends. So if nothing else marks a name, it has
// to be in capitals, as in "Q. Where were you?".
fn Layout.needs_capitals(self) -> Bool {
  @before_name.all(piece => piece is :indentation(_))
    and @after_name.all(piece => piece is :mark(".") | :gap | :line_end)
}
