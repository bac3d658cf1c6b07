// The terms in which `parse` makes its claims. None of this is built.

import ../transcripts { Doubt, Entry, Transcript }
import ./interruptions
import ./layouts { Layout }
import ./rosters { Roster }
import ./speakers { Speaker }

// The entries cover all of the lines, and each has those from its own number up to the next one's.
pub spec fn are_numbered(entries: [Entry], lines: [Str]) -> Bool {
  first_line(entries, 0, lines.size) == 0 and every at, entry in entries {
    (start, end) = (entry.line_number - 1, first_line(entries, at + 1, lines.size))
    0 <= start < end <= lines.size
      and entry.source.bytes == lines[start..end].flat_map(line => line.bytes)
  }
}

// Returns the index of the line that starts an entry, or `line_count` if there's no such entry.
pub spec fn first_line(entries: [Entry], at: Int, line_count: Int) -> Int {
  if entries.get(at) is some(entry) { entry.line_number - 1 } else { line_count }
}

// A turn's first line fits the layout, and its text is all that follows that header.
pub spec fn has_own_words(entry: Entry, lines: [Str], layout: Layout?) -> Bool {
  :turn(turn) = entry.kind else return true
  turn.line_number == entry.line_number
    and 1 <= turn.line_number <= lines.size
    and entry.source.starts_with(lines[turn.line_number - 1])
    and layout is some(found)
    and found.header_size(lines[turn.line_number - 1]) is some(size)
    and turn.text == entry.source[size..].trim()
    and turn.cues.is_empty()
}

// A turn's speaker, recipient and time are those that its first line gives.
pub spec fn has_own_header(entry: Entry, lines: [Str], layout: Layout?, roster: Roster?) -> Bool {
  :turn(turn) = entry.kind else return true
  layout is some(found)
    and 1 <= turn.line_number <= lines.size
    and found.name_in(lines[turn.line_number - 1]) is some(name)
    and speakers.is_speaker_for(turn.speaker, name, roster)
    and turn.recipient == found.recipient_in(lines[turn.line_number - 1])
    and turn.time == found.time_in(lines[turn.line_number - 1])
}

// A turn is a participant's, or is flagged as unknown. In subtitles that doubt is on the line with
// the name, which `subtitle_turns.follows_lines` covers.
pub spec fn is_listed_or_flagged(entry: Entry, participants: [Text], whole: Transcript) -> Bool {
  :turn(turn) = entry.kind else return true
  match turn.speaker {
    :named(name) => participants.has(name)
    :unknown(name) => whole.is_subtitles
      or whole.doubts.has(Doubt { line_number: turn.line_number, reason: :unknown_name(name) })
  }
}

// A notice with no time is flagged if its first line may be someone's words.
pub spec fn flags_untimed_notice(entry: Entry, lines: [Str], whole: Transcript) -> Bool {
  if not (entry.kind is :notice(notice) and notice.time is none) { return true }
  whole.layout is some(found)
    and 1 <= entry.line_number <= lines.size
    and if interruptions.may_be_speech(lines[entry.line_number - 1], found) {
      is_flagged(whole.doubts, entry.line_number)
    }
}

// Each turn has the day of the last divider above it.
pub spec fn have_days(entries: [Entry]) -> Bool {
  every at, entry in entries {
    if entry.kind is :turn(turn) { turn.day == last_day(entries[..at]) }
  }
}

pub spec fn last_day(entries: [Entry]) -> Str? {
  last = try entries.last()
  if last.kind is :day_divider(day) { day } else { last_day(entries[..entries.size - 1]) }
}

pub spec fn has_turn(entries: [Entry], line_number: Int, speaker: Speaker) -> Bool {
  entries.any(
    entry => entry.line_number == line_number
      and entry.kind is :turn(turn)
      and turn.speaker == speaker
  )
}

pub spec fn starts_turn(entries: [Entry], line_number: Int) -> Bool {
  entries.any(entry => entry.line_number == line_number and entry.kind is :turn(_))
}

pub spec fn is_flagged(doubts: [Doubt], line_number: Int) -> Bool {
  doubts.any(doubt => doubt.line_number == line_number)
}

// The doubts are about lines of the text, in order, and no line has two.
pub spec fn are_in_order(doubts: [Doubt], line_count: Int) -> Bool {
  every at, doubt in doubts {
    1 <= doubt.line_number <= line_count
      and (at == 0 or doubts[at - 1].line_number < doubt.line_number)
  }
}
