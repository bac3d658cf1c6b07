// Tells headers from lines that have a time and then just words, as speech-to-text tools write.

must only panic explicitly

import unicode
import ./asides
import ./blanks
import ./layouts { Header, Layout }
import ./names
import ./notices
import ./stamps
import ./voting { Candidate }

// Returns true if the next timed line, or the end, comes before any words of this header's. So
// "[0:04] In Leeds." may well be words itself. A colon is sign enough of a name.
pub fn is_wordless(layout: Layout, header: Header, line: Str, later: [Str]) -> Bool {
  if header.size < line.size or not layout.has_leading_stamp() or layout.has_colon_after_name() {
    return false
  }

  next = blanks.first_text(later) else return true
  layout.after_leading_stamp(next) is not none
}

// Corrects the vote where the timed lines name nobody, by removing the layouts that such lines fit,
// unless they have a participant.
pub fn rule_out(edit ranked: List<Candidate>, lines: [Str]) {
  // The best such layout stands for them all, as checking each one could take quadratic time.
  suspect = ranked.first_where(candidate => candidate.layout.fits_timed_speech()) else return
  if not prevails(lines, suspect.layout, suspect.names) { return }
  ranked.retain(
    candidate => candidate.has_participant() or not candidate.layout.fits_timed_speech()
  )
}

// Returns true unless the headers of `speakers` that have words outnumber the timed sentences.
fn prevails(lines: [Str], layout: Layout, speakers: Set<Text>) -> Bool {
  var headers = 0, sentences = 0
  for index, line in lines {
    rest = layout.after_leading_stamp(line) else continue
    if layout.header(line) is some(header)
        and speakers.has(names.without_rank(header.name))
        and not is_wordless(layout, header, line, lines[index + 1..]) {
      headers += 1
    } else if is_sentence(blanks.trim(unicode.split_prefix_where(rest, stamps.is_link).1)) {
      sentences += 1
    }
  }

  sentences >= headers
}

// A notice, an aside or a name with an empty message says nothing either way.
fn is_sentence(text: Str) -> Bool {
  if notices.is_announcement(text) or asides.is_all_asides(text) { return false }
  text.has('.') or not names.look(text).is_proper()
}
