// Matches a line with the pieces of a layout.

part of layouts

internal fn Layout.header(self, line: Str) -> Header? {
  from line
  claim if result is some(header) { line.is_boundary(header.size) }

  opening = try read_pieces(blanks.skip_invisible(line), @before_name, @zones_in(line))
  if @before_name.is_empty() and blanks.starts_blank(opening.rest) { return none }
  (name, after_name) = try read_field(opening.rest, @after_name)
  if typography.starts_with_marker(name) or (@needs_capitals() and not stands_alone(name)) {
    return none
  }

  var recipient: Str? = none, rest = after_name.rest, stamp = opening.stamp else after_name.stamp
  if @after_recipient is some(closing) {
    (field, after) = try read_field(rest, closing)
    recipient = field
    rest = after.rest
    stamp = stamp else after.stamp
  }

  Header { name, recipient, stamp, size: blanks.before(line, blanks.skip(rest)).size }
}

// Returns the zones that the line's leading time may take, and still leave it a name.
fn Layout.zones_in(self, line: Str) -> Zones {
  if @has_zone_for_name(line) { :unambiguous } else { :any_kind }
}

// Returns true if the line would have no name were its time to take an ambiguous zone, as in
// "0:04 JST: Where?".
internal fn Layout.has_zone_for_name(self, line: Str) -> Bool {
  if not @has_stamp_next_to_name() { return false }
  start = blanks.skip_invisible(line)
  opening = read_pieces(start, @before_name, zones: :unambiguous) else return false
  rest = stamps.after_ambiguous_zone(opening.rest) else return false
  if read_closing(rest, @after_name) is none { return false }

  // After a tab, for one, the JST isn't a zone at all.
  if read_pieces(start, @before_name)?.rest == opening.rest { return false }

  // Blanks may part a time from a name too, as in "9:41 EST\tAnn\thi".
  @after_name.any(piece => piece is :mark(_)) or read_field(rest, @after_name) is none
}

// If the layout has its time before the name, reads that much of a line. Returns the time, and the
// size in bytes of what was read.
internal fn Layout.leading_stamp(self, line: Str) -> (Stamp, Size)? {
  from line
  claim if result is some((_, size)) { line.is_boundary(size) }

  // This leaves out the `<` of "TIME <NAME>", and the `From` of "TIME From NAME".
  at = try @find_leading_stamp()
  end = at + 1 + (@before_name[at + 1..].find_where(opens_name) else @before_name.size - at - 1)
  pieces = @before_name[..end]

  // The JST of "0:04 JST:hi" is no zone if the layout needs a space after its time.
  found = try (read_pieces(line, pieces) else read_pieces(line, pieces, zones: :unambiguous))
  (try found.stamp, blanks.before(line, found.rest).size)
}

fn opens_name(piece: Piece) -> Bool { piece is :mark("<" | "[" | "**" | "From") }

// Returns what follows the leading time, even if the layout's punctuation doesn't.
internal fn Layout.after_leading_stamp(self, line: Str) -> Str? {
  from line

  at = try @find_leading_stamp()
  (try read_pieces(line, @before_name[..at + 1], @zones_in(line))).rest
}

// If a period or a dash is all that closes this layout's names, returns the parts of a longer name
// on each side of it, such as "Dr" and "Lee".
internal fn Layout.cut_name(self, name: Str) -> (Str, Str)? {
  from name

  if not (@after_name.all(may_be_within_name) and @after_name.any(piece => piece is :mark(_))) {
    return none
  }

  (first, after) = try read_field(name, @after_name)
  if after.rest.is_empty() { none } else { (first, after.rest) }
}

fn stands_alone(name: Str) -> Bool {
  typography.is_in_capitals(name)
    and not (name.words().last() is some(last) and vocabulary.titles.has(last.lower_ascii()))
}

// Returns true if the header ends with a colon like that of 10:30, so that its line may fit only by
// chance.
pub fn Header.ends_with_inner_colon(self, line: Str) -> Bool {
  head = line.first_bytes(@size)
  head.strip_suffix(":") is some(before)
    and typography.is_inner_colon(before, line.last_bytes(line.size - head.size))
}

data Progress { rest: Str, stamp: Stamp? }

// Reads the shortest name that `closing` follows. Blanks around the name aren't part of it.
fn read_field(text: Str, closing: [Piece]) -> (Str, Progress)? {
  from text

  start = blanks.skip(text)
  (end, after) = try find_closing(start, closing)
  (blanks.before(start, end), after)
}

// Finds the first character that isn't blank and has `closing` after it. Returns the text after
// that character, and the closing as it was read.
inline fn find_closing(text: Str, closing: [Piece]) -> (Str, Progress)? {
  from text

  var rest = text
  while rest.next_char() is some(c) {
    // Trying again inside a run of blanks would take quadratic time.
    if blanks.is_blank(c) { continue }
    if read_closing(rest, closing) is some(after) { return (rest, after) }
  }

  none
}

fn read_closing(text: Str, closing: [Piece]) -> Progress? {
  from text

  read_pieces(if closing.first() is some(:mark(_)) { blanks.skip(text) } else { text }, closing)
}

fn read_pieces(text: Str, pieces: [Piece], zones: Zones = :any_kind) -> Progress? {
  from text

  var rest = text, stamp: Stamp? = none
  for piece in pieces {
    match piece {
      :mark(mark) => rest = try blanks.skip_invisible(rest).strip_prefix(mark)
      :indentation(false) => rest = blanks.skip(rest)
      :gap => {
        if not (rest.is_empty() or blanks.starts_blank(rest)) { return none }
        rest = blanks.skip(rest)
      }
      :tab | :indentation(true) => {
        after = blanks.skip(rest)
        if not blanks.before(rest, after).has('\t') { return none }
        rest = after
      }
      :line_end => {
        rest = blanks.skip(rest)
        if not rest.is_empty() { return none }
      }
      :stamp(wanted, place) => {
        start = blanks.skip_invisible(rest)
        var found = try stamps.read(start, place, zones)

        // The 3/4 of "Ann 21:41 3/4 hi" is no word if the pattern needs a date.
        if place == :before_words and not accepts(wanted, found.form) {
          found = try stamps.read(start)
        }

        if not accepts(wanted, found.form) { return none }
        rest = found.rest
        stamp = found
      }
    }
  }

  Progress { rest, stamp }
}

// TIME allows a date too, since some apps add one only to older messages.
fn accepts(wanted: Form, found: Form) -> Bool {
  wanted == found or (wanted == :time and found == :date_and_time)
}
