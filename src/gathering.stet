// Gathers lines that have been read into entries and doubts. `subtitle_turns` gathers the entries
// of subtitles.

import ../transcripts { Doubt, Entry, Kind, Notice, Turn }
import ./doubts { Reason }
import ./guarantees { are_in_order, are_numbered, have_days, last_day, starts_turn }
import ./reading { Reading, Start }

// Each entry runs from a line that starts one up to the next such line.
pub fn gather_entries(lines: [Str], readings: [Reading]) -> List<Entry> {
  require readings.size == lines.size
  proved require every index, line in lines { readings[index].cuts_within(line) }
  claim result.flat_map(entry => entry.source.bytes) == lines.flat_map(line => line.bytes)
  claim are_numbered(result, lines) and have_days(result)
  claim every entry in result { follows_reading(entry, lines, readings) }
  claim every entry in result { is_notice_as_read(entry, readings) }
  claim every index in 0..lines.size {
    if readings[index].start is some(:turn(_, _)) { starts_turn(result, index + 1) }
  }

  var entries = List<Entry>(), first = 0, day: Text? = none
  for last in 0..lines.size {
    invariant first <= last and (last < lines.size or first == last)
    invariant entries.flat_map(entry => entry.source.bytes)
      == lines[..first].flat_map(line => line.bytes)

    invariant are_numbered(entries, lines[..first])
    invariant have_days(entries) and day == last_day(entries)
    invariant every index in first + 1..min(last + 1, lines.size) { readings[index].start is none }
    invariant every index in 0..first {
      if readings[index].start is some(:turn(_, _)) { starts_turn(entries, index + 1) }
    }

    if last + 1 < lines.size and readings[last + 1].start is none { continue }
    start = readings[first].start else :preamble
    if start is :interruption(:day_divider(date)) { day = date }
    proof joined_bytes(lines[first..last + 1])
    proof utf8_match(lines[first..last + 1].join(""), lines[first], 0)
    entries.push(new_entry(first + 1, lines[first..last + 1].join(""), start, day))
    first = last + 1
  }

  entries
}

fn new_entry(line_number: Int, take source: Text, start: Start, day: Text?) -> Entry {
  proved require Reading { start }.cuts_within(source)

  kind: Kind = match start {
    :turn(speaker, header) => :turn(Turn {
      line_number,
      speaker,
      recipient: header.recipient,
      time: header.stamp?.text,
      day,
      text: text_after(source, header.size),
    })
    :interruption(:notice(time, size)) => :notice(Notice { time, text: text_after(source, size) })
    :interruption(:day_divider(date)) => :day_divider(date)
    :interruption(:aside) => :aside(source.trim())
    :preamble => :preamble
  }

  Entry { line_number, source, kind }
}

fn text_after(source: Str, header_size: Size) -> Str {
  proved require source.is_boundary(header_size)

  source[header_size..].trim()
}

pub fn gather_doubts<T>(readings: [T], reason_of: pure fn(T) -> Reason?) -> List<Doubt> {
  claim are_in_order(result, readings.size)
  claim every index, line in readings {
    if reason_of(line) is some(reason) { result.has(Doubt { line_number: index + 1, reason }) }
  }

  var doubts = List<Doubt>()
  for index, line in readings {
    if reason_of(line) is some(reason) { doubts.push(Doubt { line_number: index + 1, reason }) }
  }

  doubts
}

// The rest is for proofs.

spec fn follows_reading(entry: Entry, lines: [Str], readings: [Reading]) -> Bool {
  :turn(turn) = entry.kind else return true
  index = entry.line_number - 1
  0 <= index < min(lines.size, readings.size)
    and turn.line_number == entry.line_number
    and entry.source.starts_with(lines[index])
    and readings[index].start is some(:turn(speaker, header))
    and turn.speaker == speaker
    and turn.recipient == header.recipient
    and turn.time == header.stamp?.text
    and entry.source.is_boundary(header.size)
    and turn.text == entry.source[header.size..].trim()
    and turn.cues.is_empty()
}

spec fn is_notice_as_read(entry: Entry, readings: [Reading]) -> Bool {
  :notice(notice) = entry.kind else return true
  1 <= entry.line_number <= readings.size
    and readings[entry.line_number - 1].start is some(:interruption(:notice(time, _)))
    and notice.time == time
}

pub proof fn joined_bytes(lines: [Str]) {
  claim lines.join("").bytes == lines.flat_map(line => line.bytes)
  claim if lines.size > 0 { lines.join("").starts_with(lines[0]) }

  if lines.size > 0 { joined_bytes(lines[..lines.size - 1]) }
}
