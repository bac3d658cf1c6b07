// Matches a line with a layout more loosely, to find a header that has a slip in its time, or a
// name that the layout doesn't allow.

part of layouts

// A name is looked for across this many words. Trying them all could take quadratic time.
const most_words_tried = 16

// The punctuation on each side of a time, and the bracket that closes it if it's in brackets.
data Slot { before: [Piece], after: [Piece], bracket: u8? }

// Returns the names that the line could have if only its time were right, longest first. Anything
// with no letters may stand for the time, and in brackets, anything at all.
internal fn Layout.names_but_for_time(self, line: Str) -> List<Str> {
  from line

  if not @has_stamp { return [] }
  start = blanks.skip_invisible(line)
  if @slot_in(@before_name) is some(slot) {
    opening = read_pieces(start, slot.before) else return []
    return @names_at(slot.ends(opening.rest))
  }

  opening = read_pieces(start, @before_name) else return []
  if @slot_in(@after_name) is some(slot) {
    // A name with nothing after it has no slip.
    return read_fields(opening.rest, slot.before).reversed().filter_map(((name, rest)) => {
      is_header = slot.ends(rest).first() is some(end) and @has_recipient_in(end)
      if is_header and name != blanks.trim(line) { some(name) } else { none }
    })
  }

  closing = @after_recipient else return []
  slot = @slot_in(closing) else return []
  (name, after) = read_field(opening.rest, @after_name) else return []
  recipients = read_fields(after.rest, slot.before)
  if recipients.all(((_, rest)) => slot.ends(rest).is_empty()) { [] } else { [name] }
}

// Returns the names that a line could have in "NAME. TEXT", if they needn't be in capitals. The
// period may be a name's own too, as in "Bob Ray Jr. Hello".
internal fn Layout.names_before_period(self, line: Str) -> List<Str> {
  from line

  if not (@needs_capitals() and @after_name.has(:mark("."))) { return [] }
  start = blanks.skip(line)
  var names = List<Str>()
  for (name, _) in read_fields(start, @after_name) {
    names.push(name)
    names.push(start.first_bytes(name.size + 1))
  }

  names
}

// Returns the PM of "0:04 PM: hi", where the last word of the time stands as the name should.
internal fn Layout.name_ending_stamp(self, line: Str) -> Str? {
  from line

  at = try @find_leading_stamp()
  if not @has_stamp_next_to_name() { return none }
  found = try read_pieces(line, @before_name[..at + 1], zones: :unambiguous)
  word = try (try found.stamp).text.words().last()
  if not word.chars.all(c => unicode.is_letter(c)) { return none }
  if read_pieces(found.rest, @after_name) is none { none } else { word }
}

// Returns the name in a line that fits but for its bullet or ornament, as "* Mum *: hi" may.
internal fn Layout.ornamented_name(self, line: Str) -> Str? {
  from line

  opening = try read_pieces(blanks.skip_invisible(line), @before_name)
  (name, _) = try read_field(opening.rest, @after_name)
  if typography.starts_with_marker(name) { name } else { none }
}

fn Layout.slot_in(self, pieces: [Piece]) -> Slot? {
  from pieces

  for at, piece in pieces {
    :stamp(_, place) = piece else continue
    bracket = if place.has_spans { @bracket_after_stamp } else { none }
    return Slot { before: pieces[..at], after: pieces[at + 1..], bracket }
  }

  none
}

// Takes the text that starts where the time should. For each place where the time could end,
// returns what follows its punctuation.
fn Slot.ends(self, text: Str) -> List<Str> {
  from text

  no_letters = unicode.split_prefix_where(text, c => not unicode.is_letter(c)).0
  reach = if @bracket is some(mark) {
    max(no_letters.size, size_within(text, mark))
  } else {
    no_letters.size
  }

  var ends = List<Str>(), rest = text
  if read_closing(text, @after) is some(after) { ends.push(after.rest) }
  while text.size - rest.size < reach and rest.next_char() is some(c) {
    if not blanks.is_blank(c) and read_closing(rest, @after) is some(after) {
      ends.push(after.rest)
    }
  }

  ends
}

// Returns how much of the text comes before the bracket that closes it.
fn size_within(text: Str, closing: u8) -> Size {
  opening: u8 = if closing == ']' { '[' } else { '(' }
  var depth = 0
  for at, byte in text.bytes {
    if byte == opening { depth += 1 }
    if byte != closing { continue }
    if depth == 0 { return at }
    depth -= 1
  }

  text.size
}

// Reads the rest of a header from each of `starts`, which are ever shorter endings of one line.
fn Layout.names_at(self, starts: [Str]) -> List<Str> {
  from starts

  var names = List<Str>()
  for at, start in starts {
    near = blanks.before(start, starts.get(at + most_words_tried) else "")
    (name, after) = read_field(near, @after_name) else continue
    if @has_recipient_in(after.rest) { names.push(name) }
  }

  names
}

// Returns true if the text starts with a recipient, or the layout needs none.
fn Layout.has_recipient_in(self, text: Str) -> Bool {
  closing = @after_recipient else return true
  read_field(text, closing) is not none
}

// Returns the names that `closing` follows, shortest first, each with what comes after that.
fn read_fields(text: Str, closing: [Piece]) -> List<(Str, Str)> {
  from text

  start = blanks.skip(text)
  var fields = List<(Str, Str)>(), rest = start
  for _ in 0..most_words_tried {
    (end, after) = find_closing(rest, closing) else break
    fields.push((blanks.before(start, end), after.rest))
    rest = end
  }

  fields
}
