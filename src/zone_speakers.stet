// Corrects the vote where a time's zone passes for a speaker. The EST of "9:41 EST - Ann: hi" may
// be a name, and is in more headers than Ann is.

import ./layouts { Layout }
import ./names
import ./notices
import ./rosters { Roster }
import ./stamps
import ./timed_speech
import ./voting { Candidate, is_fragment }

// Removes the best layout in which a zone speaks, if its rival finds names after that zone.
pub fn rule_out(edit ranked: List<Candidate>, lines: [Str], roster: Roster?) {
  at = ranked.find_where(has_zone_for_speaker) else return
  rival = ranked.first_where(other => is_rival(other, ranked[at])) else return

  // A zone that's a participant's initials only gives way to a layout that has a participant too.
  if ranked[at].has_participant() and not rival.has_participant() { return }
  if has_names_after_zones(ranked[at], rival, lines, roster) { _ = ranked.remove(at) }
}

fn has_zone_for_speaker(candidate: Candidate) -> Bool {
  candidate.layout.has_stamp_next_to_name()
    and candidate.names.any(is_zone)
    and candidate.participants.all((name, participant) => is_zone_as_initials(name, participant))
}

// A participant who's named in any other way shows that the layout is right.
fn is_zone_as_initials(name: Str, participant: Str) -> Bool {
  is_zone(name) and names.are_initials_of(name, participant)
}

fn is_zone(name: Str) -> Bool { stamps.after_ambiguous_zone(name) == "" }

// A colon is sign enough of a name, so the Yeah of "0:04 JST: Yeah. We moved" is no rival to JST.
fn is_rival(other: Candidate, suspect: Candidate) -> Bool {
  other.layout != suspect.layout
    and other.layout.has_leading_stamp()
    and not (other.layout.fits_timed_speech() and suspect.layout.has_colon_after_name())
}

// Returns true if most of the headers that `suspect` gives to a zone have a name in `rival`.
fn has_names_after_zones(
  suspect: Candidate,
  rival: Candidate,
  lines: [Str],
  roster: Roster?,
) -> Bool {
  var named = 0, nameless = 0, others = 0
  for index, line in lines {
    header = suspect.layout.header(line) else continue
    if not suspect.layout.has_zone_for_name(line) {
      // A header with an empty message may have cast no vote.
      is_its_own = names.look(header.name).is_proper() and not rival.layout.fits(line)
      if suspect.counted(line) or is_its_own { others += 1 }
    } else if suspect.has_participant() and names_participant(rival.layout, line, roster) {
      // The list speaks for the zone, so it has to count for the name after it too.
      named += 1
    } else if rival.layout.header(line) is some(found)
        and names.look(found.name).may_be_name()
        and not timed_speech.is_wordless(rival.layout, found, line, lines[index + 1..]) {
      if not is_fragment(found.name, names.look(found.name)) { named += 1 }
    } else if not notices.is_announcement(line.last_bytes(line.size - header.size)) {
      nameless += 1
    }
  }

  // Someone else's header, where the zone's would be, is a much stronger sign that both are names.
  named > nameless + 3 * others
}

fn names_participant(layout: Layout, line: Str, roster: Roster?) -> Bool {
  layout.header(line) is some(header)
    and roster is some(list)
    and list.find(header.name) is not none
}
