// Headers that don't fit the layout, for a slip in their time.

import transcripts { Doubt, parse }

const everyone: List<Text> = ["Jane Porter", "Mara Quinn"]

// Writes an interview whose second header has the `slip`. T stands for the time and N for the name.
fn interview(template: Str, slip: Str) -> Text {
  turns = [
    ("00:04", "Jane Porter", "Where?"),
    (slip, "Mara Quinn", "In Leeds."),
    ("00:09", "Jane Porter", "And?"),
    ("00:12", "Mara Quinn", "We moved."),
  ]

  turns
    .map(((time, name, words)) => "{template.replace("N", name).replace("T", time)}{words}\n")
    .join("")
}

fn expect_second_flagged(text: Str, participants: List<Text>?) {
  transcript = parse(text, participants)
  expect transcript.turns().map(turn => turn.line_number) == [1, 3, 4]
  expect transcript.doubts == [Doubt { line_number: 2, reason: :other_layout("Mara Quinn") }]
}

test "a header with a slip in its time starts no turn, and is flagged" {
  slip = each("00:7", "00:60", "00;07", "00: 07", "??:??", "00:07 | Edited 00:08")
  expect_second_flagged(interview("[T] N: ", slip), each(none, some(everyone)))
}

test "wherever the time stands" {
  expect_second_flagged(interview(each("N (T): ", "T N: "), "00:7"), everyone)
}

test "a sentence after an aside isn't" {
  text = interview("[T] N: ", "laughs").replace("Quinn: In Leeds.", "Quinn knows.")
  expect parse(text, each(none, some(everyone))).doubts.is_empty()
}
