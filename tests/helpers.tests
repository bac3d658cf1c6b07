// What the tests share for writing a text and describing its result. There are no tests here.

import transcripts { Entry, Reason, Transcript }

// Enough turns for the layout "NAME: TEXT", and for both names to be sure.
pub const talk = "Ann: a\nBob: b\nAnn: c\nBob: d\n"

// Fills in a template, which has the placeholders of a layout's pattern.
pub fn fill(template: Str, time: Str = "", name: Str = "", words: Str = "") -> Text {
  template
    .replace("DATETIME", time)
    .replace("DATE", time)
    .replace("TIME", time)
    .replace("RECIPIENT", "Everyone")
    .replace("NAME", name)
    .replace("TEXT", words)
}

// Fills in a template, and ends the line.
pub fn write(template: Str, time: Str = "", name: Str = "", words: Str = "") -> Text {
  "{fill(template, time, name, words)}\n"
}

// Fills in the DAY and the two-digit YEAR of a date's template.
pub fn fill_date(template: Str, day: Int, year: Int = 0) -> Text {
  template.replace("DAY", "{day}").replace("YEAR", year.zero_pad(2))
}

// Describes each entry in a few words, as in "Ann @ 9:41> hello".
pub fn outline(transcript: Transcript) -> List<Text> { transcript.entries.map(describe) }

pub fn speakers(transcript: Transcript) -> List<Text> {
  transcript.turns().map(turn => "{turn.speaker}")
}

fn describe(entry: Entry) -> Text {
  match entry.kind {
    :turn(turn) => "{turn.speaker}{at(turn.time)}> {turn.text}"
    :notice(notice) => "notice{at(notice.time)}> {notice.text}"
    :day_divider(day) => "day> {day}"
    :aside(text) => "aside> {text}"
    :preamble => "preamble> {entry.source.trim()}"
  }
}

fn at(time: Text?) -> Text {
  if time is some(text) { " @ {text}" } else { "" }
}

pub fn doubtful_lines(transcript: Transcript) -> List<Int> {
  transcript.doubts.map(doubt => doubt.line_number)
}

pub fn doubts(transcript: Transcript) -> List<(Int, Reason)> {
  transcript.doubts.map(doubt => (doubt.line_number, doubt.reason))
}

// Returns the numbers of the lines at which turns start.
pub fn turn_lines(transcript: Transcript) -> List<Int> {
  transcript.turns().map(turn => turn.line_number)
}

// Returns the numbers of the lines at which entries of any kind start.
pub fn entry_lines(transcript: Transcript) -> List<Int> {
  transcript.entries.map(entry => entry.line_number)
}

// Puts the entries' sources end to end, which should give the text that was parsed.
pub fn rejoined(transcript: Transcript) -> Text {
  transcript.entries.map(entry => entry.source).join("")
}
