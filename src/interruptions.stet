// Finds the lines between turns that belong to no speaker.

import ./asides
import ./blanks
import ./doubts { Reason }
import ./layouts { Layout }
import ./notices

// A notice's text starts `header_size` bytes into its line.
pub type Interruption = notice(time: Text?, header_size: Size) | aside

pub data Finding { interruption: Interruption? = none, doubt: Reason? = none }

// What most of a file's headers say about when they were written.
pub type Timing = untimed | time_only | dated

// What's around a line.
pub data Context {
  timing: Timing,
  is_last: Bool,        // Only blank lines come between it and the next entry, or the end.
  is_first_text: Bool,  // It's the first text after a header that has a line to itself.
}

// Reads a line that isn't blank and starts no turn.
pub fn read(line: Str, layout: Layout, context: Context) -> Finding {
  if read_stamped(line, layout) is some(finding) { return finding }

  // An app that dates each message dates its notices too, so this is someone's text.
  if context.timing == :dated { return Finding {} }

  text = blanks.trim(line)
  if notices.is_ornamented(text, layout) {
    if not context.is_last { return Finding { doubt: :kept_as_text } }
    return Finding { interruption: :notice(none, 0) }
  }

  if context.is_first_text or not context.is_last { return Finding {} }
  if asides.is_all_asides(text) { return Finding { interruption: :aside } }
  if not notices.is_arrival_or_departure(text) { return Finding {} }
  Finding { interruption: :notice(none, 0), doubt: :doubtful_notice }
}

// Reads a line that starts with the layout's time.
fn read_stamped(line: Str, layout: Layout) -> Finding? {
  (stamp, size) = try layout.leading_stamp(line)
  notice = Interruption.notice(stamp.text, size)
  text = blanks.trim(line.last_bytes(line.size - size))
  if stamp.form != :time or notices.is_announcement(text) {
    return Finding { interruption: notice }
  }

  if asides.is_all_asides(text) { return none }

  // In a layout as plain as "TIME NAME: TEXT", a wrapped sentence may start with a time too.
  if not layout.is_distinctive() { return Finding { doubt: :kept_as_text } }
  Finding { interruption: notice, doubt: :doubtful_notice }
}
