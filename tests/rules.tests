// Tries the rules of NOTES.md on texts that are jumbled together from the pieces of transcripts.

import transcripts { Layout, Transcript, parse }
import ./helpers { doubtful_lines, rejoined, turn_lines }

const fragments: List<Text> = [
  "\n",
  "\nAnn: ",
  "\nBob: ",
  "\nCy: ",
  "\n[9:41] Ann: ",
  "\n1/5/21, 9:41 - ",
  "\r\n",
  "\r",
  "Ann",
  "Cy",
  "Note",
  "word",
  "9:41",
  "\n[0:00.5 --> 0:00:04:12] ",
  "5 May 2021",
  " ",
  "\t",
  ":",
  ": ",
  " - ",
  ". ",
  "[",
  "]",
  "(",
  ")",
  "<",
  "> ",
  "**",
  "--- ",
  "laughs",
  " has left",
  "\u{200e}",
  "\u{feff}",
  "\u{a0}",
  "é",
  "张",
  "From ",
]

type Fragment = Int where 0 <= it < fragments.size

fn jumble(picks: [Fragment]) -> Text { picks.map(pick => fragments[pick]).join("") }

fn expect_rules(text: Str, transcript: Transcript, participants: List<Text>?) {
  expect rejoined(transcript) == text

  lines = text.split_inclusive(if text.has('\n') { '\n' } else { '\r' })
  flagged = doubtful_lines(transcript)
  expect flagged.is_sorted() and Set.of(flagged).size == flagged.size

  for entry in transcript.entries {
    expect entry.source.starts_with(lines[entry.line_number - 1])
    :turn(turn) = entry.kind else continue
    expect transcript.layout is some(layout) and layout.fits(lines[turn.line_number - 1])
    expect entry.source.trim_end().ends_with(turn.text)
    expect turn.parts().map(part => "{part.text()}").join("") == turn.text
    expect turn.spoken().size <= turn.text.size
    match turn.speaker {
      :named(name) => expect participants is none or (participants is some(list) and list.has(name))
      :unknown(_) => expect participants is not none and flagged.has(turn.line_number)
    }
  }

  layout = transcript.layout else return
  turns = turn_lines(transcript)
  for index, line in lines {
    if layout.fits(line) { expect turns.has(index + 1) or flagged.has(index + 1) }
  }
}

test "the rules hold for jumbled text" (picks: [Fragment], has_list: Bool) {
  text = jumble(picks)
  participants: List<Text>? = if has_list { ["Ann", "Bob"] } else { none }
  transcript = parse(text, participants)
  expect_rules(text, transcript, participants)

  // Passing the layout back changes nothing.
  expect parse(text, participants, transcript.layout) == transcript
}

test "the rules hold for any pattern" (before: [Fragment], after: [Fragment], picks: [Fragment]) {
  pattern = "{jumble(before.first_items(2))}NAME{jumble(after.first_items(2))} TEXT"
  text = jumble(picks)
  expect_rules(text, parse(text, layout: Layout(pattern)), none)
}

test "the rules hold for any text" (text: Text, participants: List<Text>?) {
  expect_rules(text, parse(text, participants), participants)
}
