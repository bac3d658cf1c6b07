// Times that end with "p.m.", or a part of the day, as other languages and phones write it.

import transcripts { Layout, parse }
import ./helpers { outline, write }

fn expect_chat(opening: Str, closing: Str, early: Str, late: Str) {
  lines = [
    ("9:41 {early}", "Ann: Ready?"),
    ("9:42 {early}", "Bob: Yes."),
    ("9:40 {late}", "Cy left"),
    ("9:41 {late}", "Ann: Home?"),
  ]

  text = lines.map(((time, rest)) => "{opening}5/1/21, {time}{closing}{rest}\n").join("")
  layout = Layout("{opening}DATETIME{closing}NAME: TEXT")
  participants: List<Text>? = each(none, some(["Ann", "Bob"]))
  transcript = parse(text, participants, each(none, some(layout)))

  expect transcript.layout == layout and transcript.doubts.is_empty()
  expect outline(transcript) == [
    "Ann @ 5/1/21, 9:41 {early}> Ready?",
    "Bob @ 5/1/21, 9:42 {early}> Yes.",
    "notice @ 5/1/21, 9:40 {late}> Cy left",
    "Ann @ 5/1/21, 9:41 {late}> Home?",
  ]
}

test "the half of the day is no speaker" {
  (opening, closing) = each(("", " - "), ("[", "] "))
  (early, late) = each(
    ("π.μ.", "μ.μ."),
    ("da manhã", "da tarde"),
    ("in the morning", "in the evening"),
    ("a.\u{202f}m.", "p.\u{202f}m."),
  )

  expect_chat(opening, closing, early, late)
}

test "after a time with no date, it's words" {
  transcript = parse(
    "Ann 01:00 When did you go?\nBob 01:04 in the evening - after tea.\nAnn 01:09 Why?\nBob 01:12 Work."
  )

  expect transcript.turns().size == 4 and transcript.doubts.is_empty()
  expect outline(transcript)[1] == "Bob @ 01:04> in the evening - after tea."
}

const parts: List<Text> = [
  "π.μ.", "μ.μ.", "da manhã", "da tarde", "da noite", "da madrugada", "morgens", "mittags",
  "abends", "nachts", "in the morning", "in the afternoon", "in the evening", "at night",
]

test "each ending is given as part of the time, whatever the date, the clock and the space" {
  date = each("5/1/21,", "05.01.2021", "5 May 21,", "Today at")
  (clock, space) = (each("9:41", "12:00:05", "9.41"), each(" ", "\u{a0}", "\u{202f}"))
  time = "{date} {clock}{space}{each(parts + ["a.{space}m.", "p.{space}m."])}"
  header = each("TIME - NAME: TEXT", "[TIME] NAME: TEXT", "NAME [TIME]\nTEXT")
  text = write(header, time, "Ann", "a") + write(header, time, "Bob", "b")
  expect outline(parse(text.repeat(2)))[..2] == ["Ann @ {time}> a", "Bob @ {time}> b"]
}

test "with no date before it, or anything else after it, a part of the day stays in the words" {
  (time, rest) = each(
    ("9:41", " - yes"),
    ("5/1/21 9:41", " we left"),
    ("5/1/21 9:41", "-ish"),
    ("5/1/21 9:41", ""),
  )
  words = "{each(parts)}{rest}"
  expect outline(parse("Bob {time} {words}", layout: Layout("NAME TIME TEXT")))
    == ["Bob @ {time}> {words}"]
}

test "a German date and time" {
  transcript = parse("05.01.21 um 9:41 vorm. - Ann: Hallo\n05.01.21 um 1:05 nachm. - Bob: Ja")
  expect transcript.layout?.pattern == "DATETIME - NAME: TEXT" and transcript.doubts.is_empty()
  expect outline(transcript)
    == ["Ann @ 05.01.21 um 9:41 vorm.> Hallo", "Bob @ 05.01.21 um 1:05 nachm.> Ja"]
}

test "a Korean one, whose half of the day comes first" {
  transcript = parse("2021년 1월 5일 오후 9:41, Ann : hi\n2021년 1월 5일 오후 9:42, Bob : yo")
  expect transcript.layout?.pattern == "DATETIME, NAME: TEXT" and transcript.doubts.is_empty()
  expect outline(transcript)
    == ["Ann @ 2021년 1월 5일 오후 9:41> hi", "Bob @ 2021년 1월 5일 오후 9:42> yo"]
}
