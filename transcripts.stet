// Parses chat exports and interview transcripts into speakers' turns.
//
// `parse` studies a text to find the arrangement of name, time and separator that starts a turn,
// and splits the text by it. Lines that could have been read another way are listed as doubts.

pub module

must not panic
must terminate

import ./src/asides
import ./src/doubts as reasons
import ./src/inference
import ./src/interruptions
import ./src/layouts
import ./src/lines as line_splitting
import ./src/near_misses
import ./src/opening_times
import ./src/plans
import ./src/reading { Reading, Start }
import ./src/rosters { Roster }
import ./src/speakers
import ./src/stamps
import ./src/subtitles { Attribution, CueReading }

// `Layout("[TIME] NAME: TEXT")` makes one from a pattern, and `pattern` gives that back.
pub type Layout = layouts.Layout
pub type Part = asides.Part
pub type PatternError = layouts.PatternError
pub type Reason = reasons.Reason
pub type Speaker = speakers.Speaker

pub data Transcript {
  layout: Layout?,  // This is none if no layout was given and none recurs.
  entries: List<Entry>,
  doubts: List<Doubt>,
  is_subtitles: Bool = false,  // The text was read as WebVTT or SRT.
}

// A run of whole lines. `source` is exactly what the text has there, with the line endings. Lines
// are numbered from 1.
pub data Entry { line_number: Int, source: Text, kind: Kind }

pub type Kind =
  | turn(Turn)
  | notice(Notice)
  | day_divider(Text)  // the day as it's written, without its decoration
  | aside(Text)        // a bracketed line between turns, with its brackets
  | preamble           // whatever comes before the first other entry

// In subtitles, `time` runs from the first cue's start to the last one's end, and `text` is the
// cues' words, joined by spaces.
pub data Turn {
  line_number: Int,
  speaker: Speaker,
  recipient: Text?,
  time: Text?,           // as it's written in the header, with the date if there is one
  day: Text?,            // from the last day divider above
  text: Text,            // all that follows the header, without the whitespace at its ends
  cues: List<Cue> = [],  // Only subtitles have any.
}

// A subtitle's times as they're written, and those of its words that are one turn's.
pub data Cue { start: Text, end: Text, text: Text }

// Something that the app wrote, such as "Ann added Bob".
pub data Notice { time: Text?, text: Text }

pub data Doubt { line_number: Int, reason: Reason }

// Splits a text into entries. With `participants`, only those people are named as speakers. If you
// know the layout, pass it, and it won't be inferred.
pub fn parse(text: Str, participants: List<Text>? = none, layout: Layout? = none) -> Transcript {
  // No line is lost, repeated or moved.
  claim result.entries.flat_map(entry => entry.source.bytes) == text.bytes

  // Each entry is the lines from its own number up to the next entry's.
  spec text_lines = line_splitting.split(text)
  claim are_numbered(result.entries, text_lines)

  claim result.is_subtitles == subtitles.applies(text_lines, layout)

  // A turn starts only at a line that fits the layout, and has all the words after its header.
  claim every entry in result.entries {
    if not result.is_subtitles and entry.kind is :turn(turn) {
      turn.line_number == entry.line_number
        and 1 <= turn.line_number <= text_lines.size
        and entry.source.starts_with(text_lines[turn.line_number - 1])
        and result.layout is some(found)
        and found.header_size(text_lines[turn.line_number - 1]) is some(size)
        and turn.text == entry.source[size..].trim()
        and turn.cues.is_empty()
    }
  }

  // A turn's speaker, recipient and time are those in its own header.
  spec listed = participants.map(list => Roster(list))
  claim every entry in result.entries {
    if not result.is_subtitles and entry.kind is :turn(turn) {
      result.layout is some(found)
        and 1 <= turn.line_number <= text_lines.size
        and found.name_in(text_lines[turn.line_number - 1]) is some(name)
        and speakers.is_speaker_for(turn.speaker, name, listed)
        and turn.recipient == found.recipient_in(text_lines[turn.line_number - 1])
        and turn.time == found.time_in(text_lines[turn.line_number - 1])
    }
  }

  // In subtitles, the entries and the doubts follow from how each line was read, which
  // `subtitles.read` makes its own claims about.
  claim if result.is_subtitles {
    match result.layout {
      some(found) =>
        follows_lines(result, subtitles.read(subtitles.prepare(text_lines), found, listed))
      none => every entry in result.entries { entry.kind is :preamble }
    }
  }

  // Only participants are named as speakers, and each turn of anyone else is flagged. In subtitles
  // that's on the line with the name, which the claim above covers.
  claim every entry in result.entries {
    if entry.kind is :turn(turn) and participants is some(list) {
      match turn.speaker {
        :named(name) => list.has(name)
        :unknown(name) => result.is_subtitles
          or result.doubts.has(Doubt { line_number: turn.line_number, reason: :unknown_name(name) })
      }
    }
  }

  // A participant's header starts a turn.
  claim every index, line in text_lines {
    if not result.is_subtitles
        and result.layout is some(found)
        and reading.owes_turn(line, found, listed) {
      starts_turn(result.entries, index + 1)
    }
  }

  // A line that fits the layout starts a turn, or is flagged.
  claim every index, line in text_lines {
    if not result.is_subtitles and result.layout is some(found) and found.fits(line) {
      result.entries.any(entry => entry.line_number == index + 1 and entry.kind is :turn(_))
        or result.doubts.any(doubt => doubt.line_number == index + 1)
    }
  }

  // A participant's header with a slip in its time, or their name where a header would have a line
  // to itself, never joins another's turn without a doubt.
  claim every index, line in text_lines {
    if not result.is_subtitles
        and result.layout is some(found)
        and near_misses.owes_doubt(line, found, listed) {
      starts_turn(result.entries, index + 1)
        or result.doubts.any(doubt => doubt.line_number == index + 1)
    }
  }

  // A notice starts with a day, or a date with no year, only if most turns have one too.
  claim every entry in result.entries {
    if entry.kind is :notice(_) {
      result.layout is some(found)
        and 1 <= entry.line_number <= text_lines.size
        and if stamps.starts_without_year(text_lines[entry.line_number - 1]) {
          plans.most_lack_years(reading.read(text_lines, found, listed))
        }
    }
  }

  // A notice with no time is flagged if it could be someone's words.
  claim every entry in result.entries {
    if entry.kind is :notice(notice) and notice.time is none {
      result.layout is some(found)
        and 1 <= entry.line_number <= text_lines.size
        and if interruptions.may_be_speech(text_lines[entry.line_number - 1], found) {
          result.doubts.any(doubt => doubt.line_number == entry.line_number)
        }
    }
  }

  // Taking the times out of the words costs nobody a turn that the inferred layout gives them.
  claim if not result.is_subtitles
      and layout is none
      and inference.infer(text_lines, listed) is some(inferred) {
    every index, before in reading.read(text_lines, inferred, listed) {
      if before.speaker() is some(speaker) { has_turn(result.entries, index + 1, speaker) }
    }
  }

  // A turn's day is that of the last divider above it.
  claim have_days(result.entries)

  // The doubts are about lines of the text, in order, and no line has two.
  claim are_in_order(result.doubts, text_lines.size)

  claim if layout is not none { result.layout == layout }

  lines = line_splitting.split(text)
  roster = participants.map(list => Roster(list))
  prove identical(roster, listed)
  if subtitles.applies(lines, layout) { return parse_subtitles(lines, roster, layout) }
  var chosen = layout else inference.infer(lines, roster)
  var readings = match chosen {
    some(known) => reading.read(lines, known, roster)
    none => reading.read_without_layout(lines)
  }

  if layout is none
      and chosen is some(inferred)
      and opening_times.reread(lines, inferred, readings, roster) is some((timed, timed_readings)) {
    chosen = timed
    readings = timed_readings
  }

  prove if chosen is some(found) {
    every index, line in lines { readings[index].is_sound(line, found, listed) }
  }

  prove every line in readings {
    if line.start is some(:turn(speaker, _)) and participants is some(list) {
      match speaker {
        :named(name) => list.has(name)
        :unknown(name) => line.doubt == :unknown_name(name)
      }
    }
  }

  Transcript {
    layout: chosen,
    entries: gather_entries(lines, readings),
    doubts: gather_doubts(readings, line => line.doubt),
  }
}

// Returns the turns in their order, without the other entries.
pub fn Transcript.turns(self) -> List<Turn> {
  spec kinds = @entries.map(entry => entry.kind).filter(kind => kind is :turn(_))
  claim result.size == kinds.size
    and every at, kind in kinds { kind is :turn(turn) and result[at] == turn }

  @entries.filter_map(entry => if entry.kind is :turn(turn) { some(turn) } else { none })
}

// Splits the text into the speaker's words and bracketed asides, such as "[laughs]".
pub fn Turn.parts(self) -> List<Part> {
  claim result.flat_map(part => part.text().bytes) == @text.bytes

  asides.split(@text)
}

// Returns the text without its asides.
pub fn Turn.spoken(self) -> Text { asides.remove(@text) }

fn parse_subtitles(lines: [Str], roster: Roster?, passed: Layout?) -> Transcript {
  claim result.is_subtitles and if passed is not none { result.layout == passed }
  claim result.entries.flat_map(entry => entry.source.bytes) == lines.flat_map(line => line.bytes)
  claim are_numbered(result.entries, lines) and have_days(result.entries)
  claim are_in_order(result.doubts, lines.size)
  claim every entry in result.entries { entry.kind is :turn(_) | :preamble }
  claim every entry in result.entries {
    if entry.kind is :turn(turn) and turn.speaker is :named(name) and roster is some(list) {
      list.listed.has(name)
    }
  }

  claim match result.layout {
    some(found) => follows_lines(result, subtitles.read(subtitles.prepare(lines), found, roster))
    none => every entry in result.entries { entry.kind is :preamble }
  }

  sources = subtitles.prepare(lines)
  layout = passed else subtitles.infer(sources, roster)
  readings = match layout {
    some(known) => subtitles.read(sources, known, roster)
    none => reading.read_without_layout(lines).map(line => CueReading { doubt: line.doubt })
  }

  prove every line in readings {
    if line.attribution?.speaker is some(:named(name)) and roster is some(list) {
      list.listed.has(name)
    }
  }

  Transcript {
    layout,
    entries: gather_turns(lines, readings),
    doubts: gather_doubts(readings, line => line.doubt),
    is_subtitles: true,
  }
}

// Gathers subtitles into a preamble, and a turn for each change of attribution.
fn gather_turns(lines: [Str], readings: [CueReading]) -> List<Entry> {
  require readings.size == lines.size
  proved require every index, line in readings {
    if line.cue is some(cue) {
      cue.first_line < index
    } else {
      line.attribution is none and line.words.is_empty()
    }
  }

  claim result.flat_map(entry => entry.source.bytes) == lines.flat_map(line => line.bytes)
  claim are_numbered(result, lines) and are_gathered(result, readings, lines.size)

  var entries = List<Entry>(), first = 0, attribution: Attribution? = none, after_words = 0
  for index, line in readings {
    invariant first <= after_words <= index
    invariant if attribution is none { first == 0 } else { first < after_words }
    invariant entries.flat_map(entry => entry.source.bytes)
      == lines[..first].flat_map(line => line.bytes)
    invariant are_numbered(entries, lines[..first]) and are_gathered(entries, readings, first)
    invariant is_run(readings, first, after_words, attribution)
    invariant every at in after_words..index { readings[at].cue is none }
    invariant if entries.last() is some(above) {
      attribution is not none and attribution_of(above) != attribution
    }

    cue = line.cue else continue
    if line.attribution is not none and line.attribution != attribution {
      start = if cue.first_line >= after_words { cue.first_line } else { index }
      if start > first {
        entries.push(subtitled_entry(lines, readings, first, start, attribution))
      }

      first = start
      attribution = line.attribution
    }

    after_words = index + 1
  }

  if first < lines.size {
    entries.push(subtitled_entry(lines, readings, first, lines.size, attribution))
  }

  entries
}

fn subtitled_entry(
  lines: [Str],
  readings: [CueReading],
  start: Size,
  end: Size,
  attribution: Attribution?,
) -> Entry {
  proved require start < end <= lines.size and readings.size == lines.size
  proved require every line in readings {
    if line.cue is none { line.words.is_empty() }
  }

  claim result.line_number == start + 1 and attribution_of(result) == attribution
  claim result.source.bytes == lines[start..end].flat_map(line => line.bytes)
  claim has_words(result, readings[start..end])

  proof joined_bytes(lines[start..end])
  (line_number, source) = (start + 1, lines[start..end].join(""))
  named = attribution else return Entry { line_number, source, kind: :preamble }
  cues = gather_cues(readings[start..end])
  var text = ""
  for cue in cues { add_words(edit text, cue.text) }

  turn = Turn {
    line_number,
    speaker: named.speaker,
    recipient: named.recipient,
    time: cues.first().map(opening => "{opening.start} --> {cues[cues.size - 1].end}"),
    day: none,
    text,
    cues,
  }

  Entry { line_number, source, kind: :turn(turn) }
}

fn gather_cues(readings: [CueReading]) -> List<Cue> {
  proved require every line in readings {
    if line.cue is none { line.words.is_empty() }
  }

  claim words_of_cues(result) == words_of_lines(readings)

  var cues = List<Cue>(), latest: Size? = none
  for line in readings {
    cue = line.cue else continue
    if latest == cue.first_line {
      add_words(edit cues[cues.size - 1].text, line.words)
    } else {
      cues.push(Cue { start: cue.start, end: cue.end, text: line.words })
    }

    latest = cue.first_line
  }

  cues
}

fn add_words(edit text: Text, words: Str) {
  claim text.bytes == spaced((old text).bytes, words.bytes)

  if not (text.is_empty() or words.is_empty()) { text.add(" ") }
  text.add(words)
}

spec fn follows_lines(transcript: Transcript, readings: [CueReading]) -> Bool {
  are_gathered(transcript.entries, readings, readings.size) and every index, line in readings {
    if line.doubt is some(reason) {
      transcript.doubts.has(Doubt { line_number: index + 1, reason })
    }
  }
}

// Each entry has the words of its own lines, and one attribution, unlike that of the entry above.
spec fn are_gathered(entries: [Entry], readings: [CueReading], line_count: Int) -> Bool {
  every at, entry in entries {
    (start, end) = (entry.line_number - 1, first_line(entries, at + 1, line_count))
    0 <= start < end <= readings.size
      and has_words(entry, readings[start..end])
      and is_run(readings, start, end, attribution_of(entry))
      and (at == 0
        or (entry.kind is :turn(_) and attribution_of(entries[at - 1]) != attribution_of(entry)))
  }
}

// Returns true if these lines have no header but this one, and have it unless they're the preamble.
spec fn is_run(readings: [CueReading], start: Int, end: Int, attribution: Attribution?) -> Bool {
  0 <= start <= end <= readings.size
    and (every at in start..end {
      readings[at].attribution is none or readings[at].attribution == attribution
    })
    and (attribution is none or any at in start..end { readings[at].attribution == attribution })
}

spec fn attribution_of(entry: Entry) -> Attribution? {
  :turn(turn) = entry.kind else return none
  Attribution { speaker: turn.speaker, recipient: turn.recipient }
}

spec fn has_words(entry: Entry, readings: [CueReading]) -> Bool {
  :turn(turn) = entry.kind else return entry.kind is :preamble
  turn.line_number == entry.line_number
    and turn.day is none
    and if turn.cues.size > 0 {
      turn.time is some(time)
        and time.bytes
          == turn.cues[0].start.bytes + " --> " + turn.cues[turn.cues.size - 1].end.bytes
    }
    and turn.text.bytes == words_of_lines(readings)
    and turn.text.bytes == words_of_cues(turn.cues)
}

spec fn words_of_lines(readings: [CueReading]) -> [u8] {
  last = readings.last() else return []
  spaced(words_of_lines(readings[..readings.size - 1]), last.words.bytes)
}

spec fn words_of_cues(cues: [Cue]) -> [u8] {
  last = cues.last() else return []
  spaced(words_of_cues(cues[..cues.size - 1]), last.text.bytes)
}

spec fn spaced(before: [u8], after: [u8]) -> [u8] {
  if before.is_empty() or after.is_empty() { before + after } else { before + " " + after }
}

fn gather_entries(lines: [Str], readings: [Reading]) -> List<Entry> {
  require readings.size == lines.size
  proved require every index, line in lines { readings[index].cuts_within(line) }
  claim result.flat_map(entry => entry.source.bytes) == lines.flat_map(line => line.bytes)
  claim are_numbered(result, lines) and have_days(result)
  claim every entry in result { follows_reading(entry, lines, readings) }
  claim every entry in result { is_notice_as_read(entry, readings) }
  claim every index in 0..lines.size {
    if readings[index].start is some(:turn(_, _)) { starts_turn(result, index + 1) }
  }

  var entries = List<Entry>(), first = 0, day: Text? = none
  for last in 0..lines.size {
    invariant first <= last and (last < lines.size or first == last)
    invariant entries.flat_map(entry => entry.source.bytes)
      == lines[..first].flat_map(line => line.bytes)

    invariant are_numbered(entries, lines[..first])
    invariant have_days(entries) and day == last_day(entries)
    invariant every index in first + 1..min(last + 1, lines.size) { readings[index].start is none }
    invariant every index in 0..first {
      if readings[index].start is some(:turn(_, _)) { starts_turn(entries, index + 1) }
    }

    if last + 1 < lines.size and readings[last + 1].start is none { continue }
    start = readings[first].start else :preamble
    if start is :interruption(:day_divider(date)) { day = date }
    proof joined_bytes(lines[first..last + 1])
    proof utf8_match(lines[first..last + 1].join(""), lines[first], 0)
    entries.push(new_entry(first + 1, lines[first..last + 1].join(""), start, day))
    first = last + 1
  }

  entries
}

spec fn are_numbered(entries: [Entry], lines: [Str]) -> Bool {
  first_line(entries, 0, lines.size) == 0 and every at, entry in entries {
    (start, end) = (entry.line_number - 1, first_line(entries, at + 1, lines.size))
    0 <= start < end <= lines.size
      and entry.source.bytes == lines[start..end].flat_map(line => line.bytes)
  }
}

// Returns the index of the line that starts an entry, or `line_count` if there's no such entry.
spec fn first_line(entries: [Entry], at: Int, line_count: Int) -> Int {
  if entries.get(at) is some(entry) { entry.line_number - 1 } else { line_count }
}

spec fn have_days(entries: [Entry]) -> Bool {
  every at, entry in entries {
    if entry.kind is :turn(turn) { turn.day == last_day(entries[..at]) }
  }
}

spec fn last_day(entries: [Entry]) -> Str? {
  last = try entries.last()
  if last.kind is :day_divider(day) { day } else { last_day(entries[..entries.size - 1]) }
}

spec fn follows_reading(entry: Entry, lines: [Str], readings: [Reading]) -> Bool {
  :turn(turn) = entry.kind else return true
  index = entry.line_number - 1
  0 <= index < min(lines.size, readings.size)
    and turn.line_number == entry.line_number
    and entry.source.starts_with(lines[index])
    and readings[index].start is some(:turn(speaker, header))
    and turn.speaker == speaker
    and turn.recipient == header.recipient
    and turn.time == header.stamp?.text
    and entry.source.is_boundary(header.size)
    and turn.text == entry.source[header.size..].trim()
    and turn.cues.is_empty()
}

spec fn is_notice_as_read(entry: Entry, readings: [Reading]) -> Bool {
  :notice(notice) = entry.kind else return true
  1 <= entry.line_number <= readings.size
    and readings[entry.line_number - 1].start is some(:interruption(:notice(time, _)))
    and notice.time == time
}

spec fn has_turn(entries: [Entry], line_number: Int, speaker: Speaker) -> Bool {
  entries.any(
    entry => entry.line_number == line_number
      and entry.kind is :turn(turn)
      and turn.speaker == speaker
  )
}

spec fn starts_turn(entries: [Entry], line_number: Int) -> Bool {
  entries.any(entry => entry.line_number == line_number and entry.kind is :turn(_))
}

proof fn joined_bytes(lines: [Str]) {
  claim lines.join("").bytes == lines.flat_map(line => line.bytes)
  claim if lines.size > 0 { lines.join("").starts_with(lines[0]) }

  if lines.size > 0 { joined_bytes(lines[..lines.size - 1]) }
}

fn new_entry(line_number: Int, take source: Text, start: Start, day: Text?) -> Entry {
  proved require Reading { start }.cuts_within(source)

  kind: Kind = match start {
    :turn(speaker, header) => :turn(Turn {
      line_number,
      speaker,
      recipient: header.recipient,
      time: header.stamp?.text,
      day,
      text: text_after(source, header.size),
    })
    :interruption(:notice(time, size)) => :notice(Notice { time, text: text_after(source, size) })
    :interruption(:day_divider(date)) => :day_divider(date)
    :interruption(:aside) => :aside(source.trim())
    :preamble => :preamble
  }

  Entry { line_number, source, kind }
}

fn text_after(source: Str, header_size: Size) -> Str {
  proved require source.is_boundary(header_size)

  source[header_size..].trim()
}

fn gather_doubts<T>(readings: [T], reason_of: pure fn(T) -> Reason?) -> List<Doubt> {
  claim are_in_order(result, readings.size)
  claim every index, line in readings {
    if reason_of(line) is some(reason) { result.has(Doubt { line_number: index + 1, reason }) }
  }

  var doubts = List<Doubt>()
  for index, line in readings {
    if reason_of(line) is some(reason) { doubts.push(Doubt { line_number: index + 1, reason }) }
  }

  doubts
}

spec fn are_in_order(doubts: [Doubt], line_count: Int) -> Bool {
  every at, doubt in doubts {
    1 <= doubt.line_number <= line_count
      and (at == 0 or doubts[at - 1].line_number < doubt.line_number)
  }
}
