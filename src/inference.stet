// Chooses a file's layout. Each line votes for the layouts that it could be a header in, and a vote
// counts for more if its name is one that comes back, or a participant's.

import ./blanks
import ./layouts { Layout }
import ./names { Look }
import ./notices
import ./proposals
import ./rosters { Roster }
import ./stamps
import ./timed_speech

// `written` is the name as its first header has it, with any rank.
data Sighting { first_line: Size, written: Text, count: Size }

data Tally { layout: Layout, sightings: Map<Text, Sighting> }

spec fn Tally.total(self) -> Int { @sightings.values().sum(sighting => sighting.count) }

// What speaks for one layout. `headers`, `names` and `first_line` cover the votes that counted.
data Candidate {
  layout: Layout,
  score: Size,
  headers: Size,
  names: Set<Text>,
  first_line: Int,
  recurring: Set<Text> = Set(),        // the names that come more than once
  participants: Set<Text> = Set(),     // as the list spells them
  by_initials: Set<Text> = Set(),      // those of them whose initials are in a header
  has_sure_participant: Bool = false,  // One is named by more than initials that may be a zone.
}

fn Candidate.has_participant(self) -> Bool { not @participants.is_empty() }

// Returns none if no layout has enough evidence.
pub fn infer(lines: [Str], roster: Roster? = none, allows_stamps: Bool = true) -> Layout? {
  candidates = tally(lines)
    .values()
    .map(votes => assess(votes, roster))
    .filter(
      candidate => is_credible(candidate) and (allows_stamps or not candidate.layout.has_stamp)
    )

  // The first of equals wins, so they stay in the order in which they were proposed.
  var ranked = candidates.sorted_by(candidate => (-candidate.score, -candidate.layout.landmarks()))

  // The EST of "9:41 EST - Ann: hi" passes for a name, and is in more headers than Ann is. If it's
  // a participant's initials, it only gives way to a layout that has a participant too.
  if ranked.find_where(has_zone_for_speaker) is some(at)
      and ranked.first_where(other => is_rival(other, ranked[at])) is some(rival)
      and (rival.has_participant() or not ranked[at].has_participant())
      and has_names_after_zones(ranked[at], rival, lines, roster) {
    _ = ranked.remove(at)
  }

  // The best such layout stands for them all, as checking each one could take quadratic time.
  if ranked.first_where(candidate => candidate.layout.fits_timed_speech()) is some(suspect)
      and timed_speech.prevails(lines, suspect.layout, suspect.names) {
    ranked.retain(
      candidate => candidate.has_participant() or not candidate.layout.fits_timed_speech()
    )
  }

  best = with_whole_names(try ranked.first(), ranked, lines)
  chat = ranked.first_where(candidate => is_pasted_into(best, candidate)) else return best.layout
  outer = with_whole_names(chat, ranked, lines)
  if heads_chapters(outer, best, lines) { best.layout } else { outer.layout }
}

fn tally(lines: [Str]) -> Map<Text, Tally> {
  claim every _, votes in result { votes.total() <= proposals.most_patterns * lines.size }

  var tallies = Map<Text, Tally>()
  for index, line in lines {
    // Each line so far has cast at most `most_patterns` votes.
    invariant every _, votes in tallies { votes.total() <= proposals.most_patterns * index }

    for at, pattern in proposals.patterns(line) {
      invariant every _, votes in tallies { votes.total() <= proposals.most_patterns * index + at }

      edit votes = tallies.get_or_insert_by(pattern, () => {
        Tally { layout: proposals.layout_of(pattern), sightings: Map() }
      })

      header = votes.layout.header(line) else continue
      if timed_speech.is_wordless(votes.layout, header, line, lines[index + 1..]) { continue }
      name = names.without_rank(header.name)
      edit sighting = votes.sightings.get_or_insert_by(name, () => {
        Sighting { first_line: index, written: header.name, count: 0 }
      })

      // `stet add` would report the guard of a `+= 1` as unproved, though it is proved.
      sighting.count = sighting.count + 1
    }
  }

  tallies
}

fn assess(votes: Tally, roster: Roster?) -> Candidate {
  proved require votes.total() <= 1 << 52

  var candidate = Candidate {
    layout: votes.layout,
    score: 0,
    headers: 0,
    names: Set(),
    first_line: 0,
  }

  for name, sighting in votes.sightings {
    invariant candidate.score <= 6 * candidate.headers
    invariant candidate.headers + _rest.entry_list().sum(later => later.value.count)
      <= votes.total()

    listed = if roster is some(list) { list.find(sighting.written) } else { none }
    look = names.look(name)
    points = points_for(
      listed is not none,
      look,
      is_fragment(name, look),
      sighting.count > 1,
      votes.layout.is_distinctive(),
    )
    if points == 0 { continue }
    if candidate.names.is_empty() { candidate.first_line = sighting.first_line }

    // In the other order, `stet add` would report one of these guards as unproved.
    candidate.headers += sighting.count
    candidate.score += points * sighting.count
    candidate.names.add(name)
    if sighting.count > 1 { candidate.recurring.add(name) }
    participant = listed else continue
    candidate.participants.add(participant)
    is_initials = names.are_initials_of(name, participant)
    if is_initials { candidate.by_initials.add(participant) }
    if not (is_initials and is_zone(name)) { candidate.has_sure_participant = true }
  }

  candidate
}

// Sentences start alike too, so "the answer" is no likelier a name for coming back.
fn is_fragment(name: Str, look: Look) -> Bool { not look.is_proper() and name.has(' ') }

table points_for(
  is_listed: Bool,
  look: Look,
  is_fragment: Bool,
  recurs: Bool,
  is_distinctive: Bool,
) -> Int {
  true | _       | _    | _     | _     => 6
  _    | :event  | _    | _     | _     => 0
  _    | :prose  | _    | true  | true  => 1
  _    | :prose  | _    | _     | _     => 0
  _    | _       | true | true  | false => 1
  _    | _       | _    | true  | _     => 3
  _    | :phrase | _    | false | false => 0
  _    | _       | _    | false | _     => 1
}

// One line with a colon doesn't make a transcript, but one line of a chat export does.
fn is_credible(candidate: Candidate) -> Bool {
  is_telling = candidate.layout.is_distinctive() or candidate.has_participant()
  candidate.headers >= if is_telling { 1 } else { 2 }
}

fn has_zone_for_speaker(candidate: Candidate) -> Bool {
  candidate.layout.has_stamp_next_to_name()
    and not candidate.has_sure_participant
    and candidate.names.any(is_zone)
}

fn is_zone(name: Str) -> Bool { stamps.after_ambiguous_zone(name) == "" }

// A colon is sign enough of a name, so the Yeah of "0:04 JST: Yeah. We moved" is no rival to JST.
fn is_rival(other: Candidate, suspect: Candidate) -> Bool {
  other.layout != suspect.layout
    and other.layout.has_leading_stamp()
    and not (other.layout.fits_timed_speech() and suspect.layout.has_colon_after_name())
}

// Returns true if most of the headers that `suspect` gives to a zone have a name in `rival`.
fn has_names_after_zones(
  suspect: Candidate,
  rival: Candidate,
  lines: [Str],
  roster: Roster?,
) -> Bool {
  var named = 0, nameless = 0, others = 0
  for index, line in lines {
    header = suspect.layout.header(line) else continue
    if not suspect.layout.has_zone_for_name(line) {
      // A header with an empty message may have cast no vote.
      is_its_own = names.look(header.name).is_proper() and not rival.layout.fits(line)
      if suspect.counted(line) or is_its_own { others += 1 }
    } else if suspect.has_participant() and names_participant(rival.layout, line, roster) {
      // The list speaks for the zone, so it has to count for the name after it too.
      named += 1
    } else if rival.layout.header(line) is some(found)
        and names.look(found.name).may_be_name()
        and not timed_speech.is_wordless(rival.layout, found, line, lines[index + 1..]) {
      if not is_fragment(found.name, names.look(found.name)) { named += 1 }
    } else if not notices.is_announcement(line.last_bytes(line.size - header.size)) {
      nameless += 1
    }
  }

  // Someone else's header, where the zone's would be, is a much stronger sign that both are names.
  named > nameless + 3 * others
}

fn names_participant(layout: Layout, line: Str, roster: Roster?) -> Bool {
  layout.header(line) is some(header)
    and roster is some(list)
    and list.find(header.name) is not none
}

// The Dr of "Dr. Lee: hi" comes back whenever the whole name does, so it can outvote it. Returns
// the candidate that has the whole names, which may be this one.
fn with_whole_names(candidate: Candidate, ranked: [Candidate], lines: [Str]) -> Candidate {
  var short = candidate

  // "Acme - Dr. Lee" can be cut at each kind of mark.
  for _ in layouts.marks_within_names {
    // Checking every layout could take quadratic time, and a header votes for only so many.
    rivals = ranked.filter(other => may_run_on(short, other))
    short = rivals.first_items(proposals.most_patterns)
        .first_where(long => mostly_runs_on(short, long, lines))
      else break
  }

  short
}

fn may_run_on(short: Candidate, long: Candidate) -> Bool {
  long.headers > short.headers / 2
    and (long.has_participant() or not short.has_participant())
    and long.names.any(name => cut_within(name, short.layout, long.layout) is not none)
}

// Returns true if most of the headers of `short` have a name in `long` that comes back, and is the
// same name or runs on from it.
fn mostly_runs_on(short: Candidate, long: Candidate, lines: [Str]) -> Bool {
  var agreeing = 0, starts = Map<Text, Text>()
  for index, line in lines {
    header = long.layout.header(line) else continue
    if not (long.recurring.has(names.without_rank(header.name)) and short.counted(line)) {
      continue
    }

    (start, rest) = cut_within(header.name, short.layout, long.layout) else (header.name, "")
    if short.layout.header(line)?.name != start { continue }

    // What two people open with is their words.
    if may_open_words(rest, long.layout) and starts.get_or_insert(rest, start) != start {
      return false
    }

    // "A. YES" may be a name with a line to itself, but not if another header comes next.
    has_words = header.size < line.size
      or (next_text(lines[index + 1..]) is some(next) and not short.counted(next))
    if has_words { agreeing += 1 }
  }

  agreeing > short.headers / 2
}

// Cuts a name in `long` where `short` would end it, unless the rest is likelier to be words, as in
// "Ann - the answer: no".
fn cut_within(name: Str, short: Layout, long: Layout) -> (Str, Str)? {
  from name

  (start, rest) = try short.cut_name(name)
  look = names.look(name)
  is_phrase = not names.look(rest).may_be_name() or (rest.has(' ') and not long.is_distinctive())
  if look.is_proper() or (look.may_be_name() and not is_phrase) { (start, rest) } else { none }
}

// Returns true for the Note of "Ann - Note: hi", or the Yeah of "Ann - Yeah. We moved".
fn may_open_words(rest: Str, long: Layout) -> Bool {
  not rest.is_empty() and (long.closes_name_with_period() or not names.look(rest).may_be_name())
}

fn next_text(lines: [Str]) -> Str? { lines.first_where(line => not blanks.is_all_blank(line)) }

// A long dialogue that someone pasted into a chat can outvote the chat's own headers. It starts
// after they do, and is between other people, who aren't the only participants.
fn is_pasted_into(inner: Candidate, outer: Candidate) -> Bool {
  outer.layout.is_distinctive()
    and not inner.layout.is_distinctive()
    and outer.headers >= 2
    and outer.first_line < inner.first_line
    and not share_a_speaker(outer, inner)
    and (outer.has_participant() or not inner.has_participant())
}

fn share_a_speaker(a: Candidate, b: Candidate) -> Bool {
  a.names.has_any(b.names)
    or a.by_initials.has_any(b.participants)
    or a.participants.has_any(b.by_initials)
}

// Returns true if most of a candidate's headers have no words of their own, as "Childhood (05:00)"
// has none when the dialogue carries straight on below it.
fn heads_chapters(outer: Candidate, dialogue: Candidate, lines: [Str]) -> Bool {
  var headings = 0
  for index, line in lines {
    if not outer.counted(line) or outer.layout.header_size(line) != line.size { continue }
    next = next_text(lines[index + 1..]) else continue
    if dialogue.counted(next) or outer.counted(next) { headings += 1 }
  }

  headings > outer.headers / 2
}

// Returns true if the line is a header with one of the names that counted.
fn Candidate.counted(self, line: Str) -> Bool {
  @layout.header(line) is some(header) and @names.has(names.without_rank(header.name))
}
