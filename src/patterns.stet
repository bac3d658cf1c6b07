// Reads a layout from its pattern, and writes the patterns of related ones.

part of layouts

type Placeholder = Text where it.size > 0

// DATETIME has to come before DATE, which it starts with.
const placeholders: List<Placeholder> = ["NAME", "RECIPIENT", "TEXT", "DATETIME", "DATE", "TIME"]

// What may take the place of a pattern's TEXT if every turn opens with a time, strictest first.
const timed_endings: List<Text> = [
  "TIME", "TIME - TEXT", "TIME – TEXT", "TIME — TEXT", "TIME | TEXT", "TIME TEXT",
]

// Reads a pattern such as "[TIME] NAME: TEXT". README.md gives the rules.
pub fn Layout.new(pattern: Str) -> Layout fails PatternError {
  claim succeeds == grammar.is_well_formed(pattern)

  var before_name: List<Piece>? = none, after_name: List<Piece>? = none
  var pieces = List<Piece>(), has_stamp = false, has_text = false, is_zoom = false
  var rest = pattern
  while not rest.is_empty() {
    spec seen = Seen {
      name: before_name is not none,
      recipient: after_name is not none,
      stamp: has_stamp,
      is_touching: before_name is not none and pieces.is_empty(),
    }

    invariant grammar.is_well_formed(pattern)
      == if has_text { rest.is_empty() and seen.name } else { grammar.completes(rest, seen) }
    decreases rest.size

    if has_text { fail :misplaced("TEXT") }
    (token, after) = next_token(rest)
    proof if not grammar.starts_placeholder(rest) { grammar.skip_marks(rest, token.size, seen) }

    // Without something after it, nothing would say where a name ends.
    is_touching_name = before_name is not none and pieces.is_empty()
    match token {
      "NAME" => {
        if before_name is not none { fail :misplaced(token) }
        before_name = replace(edit pieces, [])
        is_zoom = blanks.before(pattern, rest).ends_with("From ")
      }
      "RECIPIENT" => {
        if before_name is none or after_name is not none or is_touching_name {
          fail :misplaced(token)
        }

        after_name = replace(edit pieces, [])
      }
      "TEXT" => {
        if is_touching_name { fail :misplaced(token) }
        has_text = true
      }
      "TIME" | "DATE" | "DATETIME" => {
        if has_stamp { fail :misplaced(token) }
        has_stamp = true
        pieces.push(:stamp(form_of(token), place_of(token, pattern)))
      }
      else => pieces.push(punctuation(token, rest.size == pattern.size))
    }

    rest = after
  }

  opening = before_name else fail :no_name
  if not has_text { pieces.push(:line_end) }

  // What's been read last closes the recipient if there is one, and otherwise the name.
  after_recipient = if after_name is none { none } else { some(replace(edit pieces, [])) }

  // These go by the spelling alone, so even "NAME DATEXT" ends with TEXT.
  after_stamp = pattern.cut_text("TIME").1 else pattern.cut_text("DATE").1
  Layout {
    pattern,
    before_name: opening,
    after_name: after_name else pieces,
    after_recipient,
    has_stamp: after_stamp is not none,
    has_text: pattern.ends_with("TEXT"),
    is_irc: pattern.contains("<NAME>"),
    is_zoom,
    bracket_after_stamp: (after_stamp else "").bytes.first_where(byte => byte is ']' | ')'),
  }
}

// Returns the placeholder, the run of blanks or the run of other marks that starts the text, and
// what follows it.
fn next_token(text: Str) -> (Str, Str) {
  require not text.is_empty()
  claim result.1.size < text.size
  spec size = result.0.size
  claim result.0.bytes + result.1.bytes == text.bytes
  claim if grammar.starts_placeholder(text) {
    result.0 is "NAME" | "RECIPIENT" | "TEXT" | "DATETIME" | "DATE" | "TIME"
      and (result.0 != "DATE" or not text.starts_with("DATETIME"))
  } else {
    every at in 0..size { not grammar.starts_placeholder(text.bytes[at..]) }
  }

  rest = after_placeholder(text) else after_run(text)
  (blanks.before(text, rest), rest)
}

fn after_run(text: Str) -> Str {
  require not text.is_empty()
  proved require not grammar.starts_placeholder(text)
  claim result.size < text.size
  spec size = text.size - result.size
  claim result.bytes == text.bytes[size..]
  claim every at in 0..size { not grammar.starts_placeholder(text.bytes[at..]) }

  is_blank = blanks.starts_blank(text)
  var rest = text
  while rest.next_char() is not none {
    invariant rest.size <= text.size and rest.bytes == text.bytes[text.size - rest.size..]
    invariant every at in 0..=text.size - rest.size {
      not grammar.starts_placeholder(text.bytes[at..])
    }

    if blanks.starts_blank(rest) != is_blank or after_placeholder(rest) is not none { break }
  }

  rest
}

fn after_placeholder(text: Str) -> Str? {
  from text
  claim (result is not none) == grammar.starts_placeholder(text)
  claim if result is some(rest) { rest.size < text.size }

  text.strip_prefix(try placeholders.first_where(word => text.starts_with(word)))
}

table form_of(placeholder: Str) -> Form {
  "DATETIME" => :date_and_time
  "DATE"     => :date
  else       => :time
}

fn place_of(placeholder: Str, pattern: Str) -> Place {
  (before, rest) = pattern.cut_text(placeholder)
  after = rest else ""

  // One bracket is enough, since the other may be part of the name, as in "Ann (host, 0:03)".
  place = stamps.place_after(before, is_closed: typography.open_brackets(after) < 0)
  if place != :elsewhere { return place }

  // A tab that the pattern asks for marks the end of the stamp, as punctuation would.
  if blanks.skip(after) == "TEXT" and not after.has('\t') { :before_words } else { :elsewhere }
}

fn punctuation(token: Str, is_first: Bool) -> Piece {
  if not blanks.starts_blank(token) { return :mark(token) }
  has_tab = token.has('\t')
  if is_first { :indentation(has_tab) } else if has_tab { :tab } else { :gap }
}

// Returns the layouts that also have a time where this one's words start.
internal fn Layout.with_opening_time(self) -> List<Layout> {
  head = @pattern.strip_suffix("TEXT") else return []
  var patterns = timed_endings.map(ending => "{head}{ending}")

  // "NAME:TEXT" allows blanks before the words, but "NAME:TIME" has to ask for them.
  if head.trim_end() == head { patterns += timed_endings.map(ending => "{head} {ending}") }

  // A second time is refused, so a layout that has one gives none.
  patterns.filter_map(pattern => some(Layout(pattern)) catch _ { none })
}

// Undoes `with_opening_time`, if the time follows the name's colon or tab.
internal fn Layout.without_opening_time(self) -> Layout? {
  ending = try timed_endings.first_where(ending => @pattern.ends_with(ending))
  plain = Layout("{@pattern.trim_suffix(ending)}TEXT") catch _ { return none }
  if plain.has_colon_after_name() or plain.after_name.has(:tab) { plain } else { none }
}
