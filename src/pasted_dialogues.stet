// Corrects the vote where someone pasted a long dialogue into a chat, and it outvotes the chat's
// own headers.

import ./blanks
import ./layouts { Layout }
import ./voting { Candidate }
import ./whole_names

// Returns the layout of the chat that the vote's winner was pasted into, if there is one.
pub fn chat_around(winner: Candidate, ranked: [Candidate], lines: [Str]) -> Layout? {
  found = try ranked.first_where(candidate => is_pasted_into(winner, candidate))
  chat = whole_names.prefer(found, ranked, lines)
  if heads_chapters(chat, winner, lines) { none } else { chat.layout }
}

// A pasted dialogue starts after the chat does, and is between other people, who aren't the only
// participants.
fn is_pasted_into(inner: Candidate, outer: Candidate) -> Bool {
  outer.layout.is_distinctive()
    and not inner.layout.is_distinctive()
    and outer.headers >= 2
    and outer.first_line < inner.first_line
    and not share_a_speaker(outer, inner)
    and (outer.has_participant() or not inner.has_participant())
}

fn share_a_speaker(a: Candidate, b: Candidate) -> Bool {
  a.names.has_any(b.names)
    or a.by_initials.has_any(b.participants)
    or a.participants.has_any(b.by_initials)
}

// Returns true if most of a candidate's headers have no words of their own, as "Childhood (05:00)"
// has none when the dialogue carries straight on below it.
fn heads_chapters(outer: Candidate, dialogue: Candidate, lines: [Str]) -> Bool {
  var headings = 0
  for index, line in lines {
    if not outer.counted(line) or outer.layout.header_size(line) != line.size { continue }
    next = blanks.first_text(lines[index + 1..]) else continue
    if dialogue.counted(next) or outer.counted(next) { headings += 1 }
  }

  headings > outer.headers / 2
}
