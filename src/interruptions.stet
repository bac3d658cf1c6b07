// Finds the lines between turns that belong to no speaker.

must only panic explicitly

import unicode
import ./asides
import ./blanks
import ./dividers
import ./doubts { Reason }
import ./layouts { Layout }
import ./notices

// A notice's text starts `header_size` bytes into its line.
pub type Interruption = notice(time: Text?, header_size: Size) | day_divider(Text) | aside

pub data Finding { interruption: Interruption? = none, doubt: Reason? = none }

// What most of a file's headers say about when they were written.
pub type Dating = untimed | time_only | dated

// What's around a line.
pub data Context {
  dating: Dating,
  is_last: Bool,         // Only blank lines come between it and the next entry, or the end.
  is_first_text: Bool,   // It's the first text after a header that has a line to itself.
  is_after_blank: Bool,  // The line above is blank, or there's none.
}

// Returns true for a line with a letter or a digit, unless the layout is IRC's.
pub spec fn may_be_speech(line: Str, layout: Layout) -> Bool {
  line.chars.any(c => unicode.is_letter(c) or unicode.is_digit(c))
    and not layout.pattern.contains("<NAME>")
}

// Reads a line that isn't blank and starts no turn.
pub fn read(line: Str, layout: Layout, context: Context) -> Finding {
  claim if result.interruption is some(:notice(_, size)) { line.is_boundary(size) }
  claim if result.interruption is some(:notice(none, _)) and may_be_speech(line, layout) {
    result.doubt == :doubtful_notice
  }

  text = blanks.trim(line)
  if read_divider(text, context) is some(finding) { return finding }
  if read_stamped(line, layout) is some(finding) { return finding }

  // An app that dates each message dates its notices too, so this is someone's text.
  if context.dating == :dated { return Finding {} }

  if notices.is_ornamented(text, layout) {
    if not context.is_last { return Finding { doubt: :kept_as_text } }

    // People start their words with "!!!" or "-->" too, but IRC puts a name on each of their lines.
    has_words = line.chars.any(c => unicode.is_letter(c) or unicode.is_digit(c))
    doubt: Reason? = if has_words and not layout.is_irc { :doubtful_notice } else { none }
    return Finding { interruption: :notice(none, 0), doubt }
  }

  if context.is_first_text or not context.is_last { return Finding {} }
  if is_aside(text, layout) { return Finding { interruption: :aside } }
  if not notices.is_arrival_or_departure(text) { return Finding {} }
  Finding { interruption: :notice(none, 0), doubt: :doubtful_notice }
}

// Returns true for "[laughter]" or "[0:04 - 0:06] [laughter]". Among a speaker's words a span isn't
// an aside, so it's allowed only where the layout has its time.
fn is_aside(text: Str, layout: Layout) -> Bool {
  if asides.is_all_asides(text) { return true }
  (_, size) = layout.leading_stamp(text) else return false
  text.get(0) is some('[' | '(') and asides.is_all_asides(text.last_bytes(text.size - size))
}

fn read_divider(text: Str, context: Context) -> Finding? {
  divider = try dividers.read(text)
  if not context.is_last {
    return if divider.form == :decorated { Finding { doubt: :kept_as_text } } else { none }
  }

  if context.is_first_text and divider.form != :decorated { return none }
  interruption = Interruption.day_divider(divider.day)
  match confidence(divider.form, context.dating, context.is_after_blank) {
    :sure => Finding { interruption }
    :doubtful => Finding { interruption, doubt: :doubtful_divider }
    :unlikely => none
  }
}

type Confidence = sure | doubtful | unlikely

// People end messages with dates too. A chat needs dividers most when its headers have only a time.
table confidence(form: dividers.Form, dating: Dating, is_after_blank: Bool) -> Confidence {
  :decorated | :dated     | _     => :doubtful
  :decorated | _          | _     => :sure
  :full_date | :time_only | true  => :sure
  _          | :time_only | _     => :doubtful
  _          | _          | true  => :doubtful
  _          | _          | false => :unlikely
}

// Reads a line that starts with the layout's time.
fn read_stamped(line: Str, layout: Layout) -> Finding? {
  (stamp, size) = try layout.leading_stamp(line)
  notice = Interruption.notice(stamp.text, size)
  text = blanks.trim(line.last_bytes(line.size - size))

  // The "Today" of "Today is fine" passes for a date, but may be someone's first word.
  if not (stamp.has_number() or layout.is_irc) {
    return Finding { interruption: notice, doubt: :doubtful_notice }
  }

  if stamp.form != :time
      or notices.is_ornamented(text, layout)
      or notices.is_arrival_or_departure(text) {
    return Finding { interruption: notice }
  }

  if asides.is_all_asides(text) { return none }

  // In a layout as plain as "TIME NAME: TEXT", a wrapped sentence may start with a time too.
  if not (layout.is_distinctive() or notices.is_announcement(text)) {
    return Finding { doubt: :kept_as_text }
  }

  Finding { interruption: notice, doubt: :doubtful_notice }
}
