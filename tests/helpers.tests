import transcripts { Entry, Transcript }

// Describes each entry in a few words, as in "Ann @ 9:41> hello".
pub fn outline(transcript: Transcript) -> List<Text> { transcript.entries.map(describe) }

pub fn speakers(transcript: Transcript) -> List<Text> {
  transcript.turns().map(turn => "{turn.speaker}")
}

fn describe(entry: Entry) -> Text {
  match entry.kind {
    :turn(turn) => "{turn.speaker}{at(turn.time)}> {turn.text}"
    :notice(notice) => "notice{at(notice.time)}> {notice.text}"
    :day_divider(day) => "day> {day}"
    :aside(text) => "aside> {text}"
    :preamble => "preamble> {entry.source.trim()}"
  }
}

fn at(time: Text?) -> Text {
  if time is some(text) { " @ {text}" } else { "" }
}

pub fn doubtful_lines(transcript: Transcript) -> List<Int> {
  transcript.doubts.map(doubt => doubt.line_number)
}
