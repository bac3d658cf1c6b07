// Each line votes for the layouts that it could be a header in, and a vote counts for more if its
// name is one that comes back, or a participant's.

import ./layouts { Layout }
import ./names { Look }
import ./proposals
import ./rosters { Roster }
import ./timed_speech

// `written` is the name as its first header has it, with any rank.
data Sighting { first_line: Size, written: Text, count: Size }

data Tally { layout: Layout, sightings: Map<Text, Sighting> }

spec fn Tally.total(self) -> Int { @sightings.values().sum(sighting => sighting.count) }

// What speaks for one layout. Apart from the layout, it covers just the votes that counted.
pub data Candidate {
  layout: Layout,
  score: Size,
  headers: Size,
  names: Set<Text>,
  first_line: Int,
  recurring: Set<Text> = Set(),           // the names that come more than once
  participants: Map<Text, Text> = Map(),  // the names that mean a participant, and who each means
}

pub fn Candidate.has_participant(self) -> Bool { not @participants.is_empty() }

// Returns true if the line is a header with one of the names that counted.
pub fn Candidate.counted(self, line: Str) -> Bool {
  @layout.header(line) is some(header) and @names.has(names.without_rank(header.name))
}

// Returns the layouts that have enough evidence, best first.
pub fn rank(lines: [Str], roster: Roster?, allows_stamps: Bool) -> List<Candidate> {
  candidates = tally(lines)
    .values()
    .map(votes => assess(votes, roster))
    .filter(
      candidate => is_credible(candidate) and (allows_stamps or not candidate.layout.has_stamp)
    )

  // The first of equals wins, so they stay in the order in which they were proposed.
  candidates.sorted_by(candidate => (-candidate.score, -candidate.layout.landmarks()))
}

fn tally(lines: [Str]) -> Map<Text, Tally> {
  claim every _, votes in result { votes.total() <= proposals.most_patterns * lines.size }

  var tallies = Map<Text, Tally>()
  for index, line in lines {
    // Each line so far has cast at most `most_patterns` votes.
    invariant every _, votes in tallies { votes.total() <= proposals.most_patterns * index }

    for at, pattern in proposals.patterns(line) {
      invariant every _, votes in tallies { votes.total() <= proposals.most_patterns * index + at }

      edit votes = tallies.get_or_insert_by(pattern, () => {
        Tally { layout: proposals.layout_of(pattern), sightings: Map() }
      })

      header = votes.layout.header(line) else continue
      if timed_speech.is_wordless(votes.layout, header, line, lines[index + 1..]) { continue }
      name = names.without_rank(header.name)
      edit sighting = votes.sightings.get_or_insert_by(name, () => {
        Sighting { first_line: index, written: header.name, count: 0 }
      })

      // `stet add` would report the guard of a `+= 1` as unproved, though it is proved.
      sighting.count = sighting.count + 1
    }
  }

  tallies
}

fn assess(votes: Tally, roster: Roster?) -> Candidate {
  proved require votes.total() <= 1 << 52

  var candidate = Candidate {
    layout: votes.layout,
    score: 0,
    headers: 0,
    names: Set(),
    first_line: 0,
  }

  for name, sighting in votes.sightings {
    invariant candidate.score <= Evidence.participant.points * candidate.headers
    invariant candidate.headers + _rest.entry_list().sum(later => later.value.count)
      <= votes.total()

    listed = if roster is some(list) { list.find(sighting.written) } else { none }
    look = names.look(name)
    points = evidence_of(
      listed is not none,
      look,
      is_fragment(name, look),
      sighting.count > 1,
      votes.layout.is_distinctive(),
    ).points
    if points == 0 { continue }
    if candidate.names.is_empty() { candidate.first_line = sighting.first_line }

    // In the other order, `stet add` would report one of these guards as unproved.
    candidate.headers += sighting.count
    candidate.score += points * sighting.count
    candidate.names.add(name)
    if sighting.count > 1 { candidate.recurring.add(name) }
    if listed is some(participant) { candidate.participants[name] = participant }
  }

  candidate
}

// How much a header says for its layout.
table Evidence | points: Int {
  // The caller's list counts for two headers with a name that comes back.
  participant  | 6
  // This beats two names that are used once, as a stray colon or dash seldom has the same words
  // before it twice.
  recurring    | 3
  // It may be a name, or be there by chance.
  slight       | 1
  nothing      | 0
}

table evidence_of(
  is_listed: Bool,
  look: Look,
  is_fragment: Bool,
  recurs: Bool,
  is_distinctive: Bool,
) -> Evidence {
  true | _       | _    | _     | _     => :participant
  // "Ann changed the subject to" starts a notice.
  _    | :event  | _    | _     | _     => :nothing
  // People give their contacts any name, so prose counts if it comes back where only an app writes.
  _    | :prose  | _    | true  | true  => :slight
  _    | :prose  | _    | _     | _     => :nothing
  // Where prose can fit, sentences start alike too, so "the answer" gains nothing by coming back.
  _    | _       | true | true  | false => :slight
  _    | _       | _    | true  | _     => :recurring
  // There, a single "Two things" is just the start of a sentence.
  _    | :phrase | _    | false | false => :nothing
  _    | _       | _    | false | _     => :slight
}

// Returns true for several words that aren't written as a proper name is.
pub fn is_fragment(name: Str, look: Look) -> Bool { not look.is_proper() and name.has(' ') }

// One line with a colon doesn't make a transcript, but one line of a chat export does.
fn is_credible(candidate: Candidate) -> Bool {
  is_telling = candidate.layout.is_distinctive() or candidate.has_participant()
  candidate.headers >= if is_telling { 1 } else { 2 }
}
