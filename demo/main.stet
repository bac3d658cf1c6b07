// Prints the entries and doubtful lines of the transcript on standard input. Any arguments are the
// names of the participants.

import io
import printf
import transcripts { Entry, Transcript }

fn describe(entry: Entry) -> Text {
  match entry.kind {
    :turn(turn) => "{turn.speaker}{at(turn.time)}: {turn.text}"
    :notice(notice) => "(notice{at(notice.time)}) {notice.text}"
    :day_divider(day) => "(day) {day}"
    :aside(text) => "(aside) {text}"
    :preamble => "(preamble) {entry.source.trim()}"
  }
}

fn at(time: Text?) -> Text {
  if time is some(text) { " at {text}" } else { "" }
}

fn report(transcript: Transcript) -> List<Text> {
  var lines: List<Text> = ["layout: {transcript.layout?.pattern else "none"}"]
  for entry in transcript.entries {
    for index, line in describe(entry).lines() {
      number = if index == 0 { "{entry.line_number}" } else { "" }
      lines.push("{number.pad_start(4)}  {line}".trim_end())
    }
  }

  for doubt in transcript.doubts {
    lines.push("doubt at line {doubt.line_number}: {doubt.reason}")
  }

  lines
}

fn main() -> u8 {
  text = io.read_stdin().into_text() else return io.report(1, "the input isn't UTF-8")
  names: List<Text> = Env.args().map(name => "{name}")
  transcript = transcripts.parse(text, participants: if names.is_empty() { none } else { names })

  // A chat is other people's text, and could hold a terminal's escape codes.
  for line in report(transcript) {
    Console.print(printf.replace_control_chars(line.replace("\t", "    ")))
  }

  0
}
