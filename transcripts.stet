// Parses chat exports and interview transcripts into speakers' turns.
//
// `parse` studies a text to find the arrangement of name, time and separator that starts a turn,
// and splits the text by it. Lines that could have been read another way are listed as doubts.

pub module

must not panic
must terminate

import ./src/asides
import ./src/doubts as reasons
import ./src/gathering
import ./src/guarantees { has_turn, is_flagged, starts_turn }
import ./src/inference
import ./src/layouts
import ./src/lines as line_splitting
import ./src/near_misses
import ./src/opening_times
import ./src/plans
import ./src/reading
import ./src/rosters { Roster }
import ./src/speakers
import ./src/stamps
import ./src/subtitle_turns
import ./src/subtitles

// `Layout("[TIME] NAME: TEXT")` makes one from a pattern, and `pattern` gives that back.
pub type Layout = layouts.Layout
pub type Part = asides.Part
pub type PatternError = layouts.PatternError
pub type Reason = reasons.Reason
pub type Speaker = speakers.Speaker

pub data Transcript {
  layout: Layout?,  // This is none if no layout was given and none recurs.
  entries: List<Entry>,
  doubts: List<Doubt>,
  is_subtitles: Bool = false,  // The text was read as WebVTT or SRT.
}

// A run of whole lines. `source` is exactly what the text has there, with the line endings. Lines
// are numbered from 1.
pub data Entry { line_number: Int, source: Text, kind: Kind }

pub type Kind =
  | turn(Turn)
  | notice(Notice)
  | day_divider(Text)  // the day as it's written, without its decoration
  | aside(Text)        // a bracketed line between turns, with its brackets
  | preamble           // whatever comes before the first other entry

// In subtitles, `time` runs from the first cue's start to the last one's end, and `text` is the
// cues' words, joined by spaces.
pub data Turn {
  line_number: Int,
  speaker: Speaker,
  recipient: Text?,
  time: Text?,           // as it's written in the header, with the date if there is one
  day: Text?,            // from the last day divider above
  text: Text,            // all that follows the header, without the whitespace at its ends
  cues: List<Cue> = [],  // Only subtitles have any.
}

// A subtitle's times as they're written, and those of its words that are one turn's.
pub data Cue { start: Text, end: Text, text: Text }

// Something that the app wrote, such as "Ann added Bob".
pub data Notice { time: Text?, text: Text }

pub data Doubt { line_number: Int, reason: Reason }

// Returns the turns in their order, without the other entries.
pub fn Transcript.turns(self) -> List<Turn> {
  spec kinds = @entries.map(entry => entry.kind).filter(kind => kind is :turn(_))
  claim result.size == kinds.size
    and every at, kind in kinds { kind is :turn(turn) and result[at] == turn }

  @entries.filter_map(entry => if entry.kind is :turn(turn) { some(turn) } else { none })
}

// Splits the text into the speaker's words and bracketed asides, such as "[laughs]".
pub fn Turn.parts(self) -> List<Part> {
  claim result.flat_map(part => part.text().bytes) == @text.bytes

  asides.split(@text)
}

// Returns the text without its asides.
pub fn Turn.spoken(self) -> Text { asides.remove(@text) }

// Splits a text into entries. With `participants`, only those people are named as speakers. If you
// know the layout, pass it, and it won't be inferred.
pub fn parse(text: Str, participants: List<Text>? = none, layout: Layout? = none) -> Transcript {
  spec text_lines = line_splitting.split(text)
  spec listed = participants.map(list => Roster(list))

  // The claims follow the numbered rules of NOTES.md, and src/guarantees.stet defines their terms.
  // Rule 7 is only tested, and rule 11 is the `must` lines at the top of this file.

  // Rule 1: no line is lost, repeated or moved.
  claim result.entries.flat_map(entry => entry.source.bytes) == text.bytes
  claim guarantees.are_numbered(result.entries, text_lines)

  // Rules 2 and 3: a turn starts only at a line that fits the layout, and has all the words after
  // its header.
  claim result.is_subtitles
    or every entry in result.entries { guarantees.has_own_words(entry, text_lines, result.layout) }

  // Rule 4: a turn's speaker, recipient and time are those in its own header, and a participant's
  // header starts a turn.
  claim result.is_subtitles or every entry in result.entries {
    guarantees.has_own_header(entry, text_lines, result.layout, listed)
  }

  claim if not result.is_subtitles and result.layout is some(found) {
    every index, line in text_lines {
      if reading.owes_turn(line, found, listed) { starts_turn(result.entries, index + 1) }
    }
  }

  // Rule 5: only participants are named as speakers, and each turn of anyone else is flagged.
  claim if participants is some(list) {
    every entry in result.entries { guarantees.is_listed_or_flagged(entry, list, result) }
  }

  // Rule 6: a line starts a turn or is flagged if it fits the layout, is a participant's header
  // with a slip in its time, or is their name where a header would have a line to itself.
  claim if not result.is_subtitles and result.layout is some(found) {
    every index, line in text_lines {
      if found.fits(line) or near_misses.owes_doubt(line, found, listed) {
        starts_turn(result.entries, index + 1) or is_flagged(result.doubts, index + 1)
      }
    }
  }

  // Rule 8: taking the times out of the words costs nobody a turn that the inferred layout gives.
  claim if not result.is_subtitles
      and layout is none
      and inference.infer(text_lines, listed) is some(inferred) {
    every index, before in reading.read(text_lines, inferred, listed) {
      if before.speaker() is some(speaker) { has_turn(result.entries, index + 1, speaker) }
    }
  }

  // Rule 9: a notice with no time is flagged if it could be someone's words.
  claim every entry in result.entries { guarantees.flags_untimed_notice(entry, text_lines, result) }

  // Rule 10: a notice starts with a day, or a date with no year, only if most turns have one too.
  claim every entry in result.entries {
    if entry.kind is :notice(_) {
      result.layout is some(found)
        and 1 <= entry.line_number <= text_lines.size
        and if stamps.starts_without_year(text_lines[entry.line_number - 1]) {
          plans.most_lack_years(reading.read(text_lines, found, listed))
        }
    }
  }

  // Rules 1 to 6 in subtitles: the entries and the doubts follow from how each line was read, which
  // `subtitles.read` makes its own claims about.
  claim result.is_subtitles == subtitles.applies(text_lines, layout)
  claim if result.is_subtitles {
    match result.layout {
      some(found) => subtitle_turns.follows_lines(
        result,
        subtitles.read(subtitles.prepare(text_lines), found, listed),
      )
      none => every entry in result.entries { entry.kind is :preamble }
    }
  }

  // A layout that's passed is used, turns have their divider's day, and the doubts are in order.
  claim if layout is not none { result.layout == layout }
  claim guarantees.have_days(result.entries)
  claim guarantees.are_in_order(result.doubts, text_lines.size)

  lines = line_splitting.split(text)
  roster = participants.map(list => Roster(list))
  prove identical(roster, listed)
  if subtitles.applies(lines, layout) { return subtitle_turns.parse(lines, roster, layout) }
  var chosen = layout else inference.infer(lines, roster)
  var readings = match chosen {
    some(known) => reading.read(lines, known, roster)
    none => reading.read_without_layout(lines)
  }

  if layout is none
      and chosen is some(inferred)
      and opening_times.reread(lines, inferred, readings, roster) is some((timed, timed_readings)) {
    chosen = timed
    readings = timed_readings
  }

  prove if chosen is some(found) {
    every index, line in lines { readings[index].is_sound(line, found, listed) }
  }

  prove every line in readings {
    if line.start is some(:turn(speaker, _)) and participants is some(list) {
      match speaker {
        :named(name) => list.has(name)
        :unknown(name) => line.doubt == :unknown_name(name)
      }
    }
  }

  Transcript {
    layout: chosen,
    entries: gathering.gather_entries(lines, readings),
    doubts: gathering.gather_doubts(readings, line => line.doubt),
  }
}
