// Parses subtitles, and gathers the words of their cues into whole turns.

import ../transcripts { Cue, Doubt, Entry, Transcript, Turn }
import ./gathering { gather_doubts, joined_bytes }
import ./guarantees { are_in_order, are_numbered, first_line, have_days }
import ./layouts { Layout }
import ./reading
import ./rosters { Roster }
import ./subtitles { Attribution, CueReading }

pub fn parse(lines: [Str], roster: Roster?, passed: Layout?) -> Transcript {
  claim result.is_subtitles and if passed is not none { result.layout == passed }
  claim result.entries.flat_map(entry => entry.source.bytes) == lines.flat_map(line => line.bytes)
  claim are_numbered(result.entries, lines) and have_days(result.entries)
  claim are_in_order(result.doubts, lines.size)
  claim every entry in result.entries { entry.kind is :turn(_) | :preamble }
  claim every entry in result.entries {
    if entry.kind is :turn(turn) and turn.speaker is :named(name) and roster is some(list) {
      list.listed.has(name)
    }
  }

  claim match result.layout {
    some(found) => follows_lines(result, subtitles.read(subtitles.prepare(lines), found, roster))
    none => every entry in result.entries { entry.kind is :preamble }
  }

  sources = subtitles.prepare(lines)
  layout = passed else subtitles.infer(sources, roster)
  readings = match layout {
    some(known) => subtitles.read(sources, known, roster)
    none => reading.read_without_layout(lines).map(line => CueReading { doubt: line.doubt })
  }

  prove every line in readings {
    if line.attribution?.speaker is some(:named(name)) and roster is some(list) {
      list.listed.has(name)
    }
  }

  Transcript {
    layout,
    entries: gather_turns(lines, readings),
    doubts: gather_doubts(readings, line => line.doubt),
    is_subtitles: true,
  }
}

// Gathers subtitles into a preamble, and a turn for each change of attribution.
fn gather_turns(lines: [Str], readings: [CueReading]) -> List<Entry> {
  require readings.size == lines.size
  proved require every index, line in readings {
    if line.cue is some(cue) {
      cue.first_line < index
    } else {
      line.attribution is none and line.words.is_empty()
    }
  }

  claim result.flat_map(entry => entry.source.bytes) == lines.flat_map(line => line.bytes)
  claim are_numbered(result, lines) and are_gathered(result, readings, lines.size)

  var entries = List<Entry>(), first = 0, attribution: Attribution? = none, after_words = 0
  for index, line in readings {
    invariant first <= after_words <= index
    invariant if attribution is none { first == 0 } else { first < after_words }
    invariant entries.flat_map(entry => entry.source.bytes)
      == lines[..first].flat_map(line => line.bytes)
    invariant are_numbered(entries, lines[..first]) and are_gathered(entries, readings, first)
    invariant is_run(readings, first, after_words, attribution)
    invariant every at in after_words..index { readings[at].cue is none }
    invariant if entries.last() is some(above) {
      attribution is not none and attribution_of(above) != attribution
    }

    cue = line.cue else continue
    if line.attribution is not none and line.attribution != attribution {
      start = if cue.first_line >= after_words { cue.first_line } else { index }
      if start > first {
        entries.push(subtitled_entry(lines, readings, first, start, attribution))
      }

      first = start
      attribution = line.attribution
    }

    after_words = index + 1
  }

  if first < lines.size {
    entries.push(subtitled_entry(lines, readings, first, lines.size, attribution))
  }

  entries
}

fn subtitled_entry(
  lines: [Str],
  readings: [CueReading],
  start: Size,
  end: Size,
  attribution: Attribution?,
) -> Entry {
  proved require start < end <= lines.size and readings.size == lines.size
  proved require every line in readings {
    if line.cue is none { line.words.is_empty() }
  }

  claim result.line_number == start + 1 and attribution_of(result) == attribution
  claim result.source.bytes == lines[start..end].flat_map(line => line.bytes)
  claim has_words(result, readings[start..end])

  proof joined_bytes(lines[start..end])
  (line_number, source) = (start + 1, lines[start..end].join(""))
  named = attribution else return Entry { line_number, source, kind: :preamble }
  cues = gather_cues(readings[start..end])
  var text = ""
  for cue in cues { add_words(edit text, cue.text) }

  turn = Turn {
    line_number,
    speaker: named.speaker,
    recipient: named.recipient,
    time: cues.first().map(opening => "{opening.start} --> {cues[cues.size - 1].end}"),
    day: none,
    text,
    cues,
  }

  Entry { line_number, source, kind: :turn(turn) }
}

fn gather_cues(readings: [CueReading]) -> List<Cue> {
  proved require every line in readings {
    if line.cue is none { line.words.is_empty() }
  }

  claim words_of_cues(result) == words_of_lines(readings)

  var cues = List<Cue>(), latest: Size? = none
  for line in readings {
    cue = line.cue else continue
    if latest == cue.first_line {
      add_words(edit cues[cues.size - 1].text, line.words)
    } else {
      cues.push(Cue { start: cue.start, end: cue.end, text: line.words })
    }

    latest = cue.first_line
  }

  cues
}

fn add_words(edit text: Text, words: Str) {
  claim text.bytes == spaced((old text).bytes, words.bytes)

  if not (text.is_empty() or words.is_empty()) { text.add(" ") }
  text.add(words)
}

// The rest is for proofs.

// The entries and the doubts are what these readings of the lines give.
pub spec fn follows_lines(transcript: Transcript, readings: [CueReading]) -> Bool {
  are_gathered(transcript.entries, readings, readings.size) and every index, line in readings {
    if line.doubt is some(reason) {
      transcript.doubts.has(Doubt { line_number: index + 1, reason })
    }
  }
}

// Each entry has the words of its own lines, and one attribution, unlike that of the entry above.
spec fn are_gathered(entries: [Entry], readings: [CueReading], line_count: Int) -> Bool {
  every at, entry in entries {
    (start, end) = (entry.line_number - 1, first_line(entries, at + 1, line_count))
    0 <= start < end <= readings.size
      and has_words(entry, readings[start..end])
      and is_run(readings, start, end, attribution_of(entry))
      and (at == 0
        or (entry.kind is :turn(_) and attribution_of(entries[at - 1]) != attribution_of(entry)))
  }
}

// Returns true if these lines have no header but this one, and have it unless they're the preamble.
spec fn is_run(readings: [CueReading], start: Int, end: Int, attribution: Attribution?) -> Bool {
  0 <= start <= end <= readings.size
    and (every at in start..end {
      readings[at].attribution is none or readings[at].attribution == attribution
    })
    and (attribution is none or any at in start..end { readings[at].attribution == attribution })
}

spec fn attribution_of(entry: Entry) -> Attribution? {
  :turn(turn) = entry.kind else return none
  Attribution { speaker: turn.speaker, recipient: turn.recipient }
}

spec fn has_words(entry: Entry, readings: [CueReading]) -> Bool {
  :turn(turn) = entry.kind else return entry.kind is :preamble
  turn.line_number == entry.line_number
    and turn.day is none
    and if turn.cues.size > 0 {
      turn.time is some(time)
        and time.bytes
          == turn.cues[0].start.bytes + " --> " + turn.cues[turn.cues.size - 1].end.bytes
    }
    and turn.text.bytes == words_of_lines(readings)
    and turn.text.bytes == words_of_cues(turn.cues)
}

spec fn words_of_lines(readings: [CueReading]) -> [u8] {
  last = readings.last() else return []
  spaced(words_of_lines(readings[..readings.size - 1]), last.words.bytes)
}

spec fn words_of_cues(cues: [Cue]) -> [u8] {
  last = cues.last() else return []
  spaced(words_of_cues(cues[..cues.size - 1]), last.text.bytes)
}

spec fn spaced(before: [u8], after: [u8]) -> [u8] {
  if before.is_empty() or after.is_empty() { before + after } else { before + " " + after }
}
