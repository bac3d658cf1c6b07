// Corrects the vote where someone pasted a long dialogue into a chat, and it outvotes the chat's
// own headers.

import ./blanks
import ./layouts { Layout }
import ./names
import ./voting { Candidate }
import ./whole_names

// A dialogue's participants, and for each, whether one of its headers has their initials.
type Cast = Map<Text, Bool>

// Returns the layout of the chat that the vote's winner was pasted into, if there is one.
pub fn chat_around(winner: Candidate, ranked: [Candidate], lines: [Str]) -> Layout? {
  cast = cast_of(winner)
  found = try ranked.first_where(candidate => is_pasted_into(winner, cast, candidate))
  chat = whole_names.prefer(found, ranked, lines)
  if heads_chapters(chat, winner, lines) { none } else { chat.layout }
}

// A pasted dialogue starts after the chat does, and is between other people, who aren't the only
// participants.
fn is_pasted_into(inner: Candidate, cast: Cast, outer: Candidate) -> Bool {
  outer.layout.is_distinctive()
    and not inner.layout.is_distinctive()
    and outer.headers >= 2
    and outer.first_line < inner.first_line
    and not outer.names.has_any(inner.names)
    and not shares_initials(outer, cast)
    and (outer.has_participant() or not inner.has_participant())
}

fn cast_of(dialogue: Candidate) -> Cast {
  var cast = Map<Text, Bool>()
  for name, participant in dialogue.participants {
    edit has_initials = cast.get_or_insert(participant, false)
    if names.are_initials_of(name, participant) { has_initials = true }
  }

  cast
}

// Returns true if a participant speaks in both, and goes by their initials in either.
fn shares_initials(chat: Candidate, cast: Cast) -> Bool {
  chat.participants.any(
    (name, participant) => cast.get(participant) is some(has_initials)
      and (has_initials or names.are_initials_of(name, participant))
  )
}

// Returns true if most of a candidate's headers have no words of their own, as "Childhood (05:00)"
// has none when the dialogue carries straight on below it.
fn heads_chapters(outer: Candidate, dialogue: Candidate, lines: [Str]) -> Bool {
  var headings = 0
  for index, line in lines {
    if not outer.counted(line) or outer.layout.header_size(line) != line.size { continue }
    next = blanks.first_text(lines[index + 1..]) else continue
    if dialogue.counted(next) or outer.counted(next) { headings += 1 }
  }

  headings > outer.headers / 2
}
