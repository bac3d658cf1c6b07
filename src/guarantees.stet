// The terms in which `parse` makes its claims. None of this is built.

import ../transcripts { Doubt, Entry, Speaker }

// The entries cover all of the lines, and each has those from its own number up to the next one's.
pub spec fn are_numbered(entries: [Entry], lines: [Str]) -> Bool {
  first_line(entries, 0, lines.size) == 0 and every at, entry in entries {
    (start, end) = (entry.line_number - 1, first_line(entries, at + 1, lines.size))
    0 <= start < end <= lines.size
      and entry.source.bytes == lines[start..end].flat_map(line => line.bytes)
  }
}

// Returns the index of the line that starts an entry, or `line_count` if there's no such entry.
pub spec fn first_line(entries: [Entry], at: Int, line_count: Int) -> Int {
  if entries.get(at) is some(entry) { entry.line_number - 1 } else { line_count }
}

// Each turn has the day of the last divider above it.
pub spec fn have_days(entries: [Entry]) -> Bool {
  every at, entry in entries {
    if entry.kind is :turn(turn) { turn.day == last_day(entries[..at]) }
  }
}

pub spec fn last_day(entries: [Entry]) -> Str? {
  last = try entries.last()
  if last.kind is :day_divider(day) { day } else { last_day(entries[..entries.size - 1]) }
}

pub spec fn has_turn(entries: [Entry], line_number: Int, speaker: Speaker) -> Bool {
  entries.any(
    entry => entry.line_number == line_number
      and entry.kind is :turn(turn)
      and turn.speaker == speaker
  )
}

pub spec fn starts_turn(entries: [Entry], line_number: Int) -> Bool {
  entries.any(entry => entry.line_number == line_number and entry.kind is :turn(_))
}

// The doubts are about lines of the text, in order, and no line has two.
pub spec fn are_in_order(doubts: [Doubt], line_count: Int) -> Bool {
  every at, doubt in doubts {
    1 <= doubt.line_number <= line_count
      and (at == 0 or doubts[at - 1].line_number < doubt.line_number)
  }
}
