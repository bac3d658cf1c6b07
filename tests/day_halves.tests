// Times that end with "p.m.", or a part of the day, as other languages and phones write it.

import transcripts { Layout, parse }
import ./helpers { outline }

fn expect_chat(opening: Str, closing: Str, early: Str, late: Str) {
  lines = [
    ("9:41 {early}", "Ann: Ready?"),
    ("9:42 {early}", "Bob: Yes."),
    ("9:40 {late}", "Cy left"),
    ("9:41 {late}", "Ann: Home?"),
  ]

  text = lines.map(((time, rest)) => "{opening}5/1/21, {time}{closing}{rest}\n").join("")
  layout = Layout("{opening}DATETIME{closing}NAME: TEXT")
  participants: List<Text>? = each(none, some(["Ann", "Bob"]))
  transcript = parse(text, participants, each(none, some(layout)))

  expect transcript.layout == layout and transcript.doubts.is_empty()
  expect outline(transcript) == [
    "Ann @ 5/1/21, 9:41 {early}> Ready?",
    "Bob @ 5/1/21, 9:42 {early}> Yes.",
    "notice @ 5/1/21, 9:40 {late}> Cy left",
    "Ann @ 5/1/21, 9:41 {late}> Home?",
  ]
}

test "the half of the day is no speaker" {
  (opening, closing) = each(("", " - "), ("[", "] "))
  (early, late) = each(
    ("π.μ.", "μ.μ."),
    ("da manhã", "da tarde"),
    ("in the morning", "in the evening"),
    ("a.\u{202f}m.", "p.\u{202f}m."),
  )

  expect_chat(opening, closing, early, late)
}

test "after a time with no date, it's words" {
  transcript = parse(
    "Ann 01:00 When did you go?\nBob 01:04 in the evening - after tea.\nAnn 01:09 Why?\nBob 01:12 Work."
  )

  expect transcript.turns().size == 4 and transcript.doubts.is_empty()
  expect outline(transcript)[1] == "Bob @ 01:04> in the evening - after tea."
}
