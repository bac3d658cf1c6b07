// First words that could pass for the end of the header's time.

import transcripts { Layout, parse }
import ./helpers { outline, write }
import ./time_helpers { Speech, Timestamp }

test "Am and a fraction are the speaker's words" {
  text =
    "Ann 01:00 Hello.\nBob 01:04 Am I late?\nAnn 01:09 No. Who came?\nBob 01:12 3/4 of them did."
  with_colons = text.replace(" 01:", ": 01:")
  transcript =
    each(parse(text), parse(with_colons), parse(with_colons, layout: Layout("NAME: TIME TEXT")))

  expect transcript.doubts.is_empty()
  expect outline(transcript) == [
    "Ann @ 01:00> Hello.",
    "Bob @ 01:04> Am I late?",
    "Ann @ 01:09> No. Who came?",
    "Bob @ 01:12> 3/4 of them did.",
  ]
}

test "AM, am, PM and pm belong to the time" {
  text = "Ann 9:41 AM Hello.\nBob 9:42 am Hi.\nAnn 1:05 PM Am I late?\nBob 1:06 pm No."
  expect outline(parse(text)) == [
    "Ann @ 9:41 AM> Hello.",
    "Bob @ 9:42 am> Hi.",
    "Ann @ 1:05 PM> Am I late?",
    "Bob @ 1:06 pm> No.",
  ]
}

test "so does a date with a year, and whatever no blank parts from the time" {
  time = each("21:41 3/4/21", "21:41 03.04.2021", "21:41, 3/4", "9:41Am")
  expect outline(parse("Ann {time} Hello.\nBob {time} Hi."))
    == ["Ann @ {time}> Hello.", "Bob @ {time}> Hi."]
}

test "a date in brackets needs no year" {
  transcript = parse("""
    [21:41, 3/4] Ann: Hello.
    [21:42, 3/4] Bob: Hi.
    [21:43, 3/4] Ann: Well.
    [21:44, 3/4] Bob: Yes.
    """)

  expect transcript.turns().size == 4 and outline(transcript)[0] == "Ann @ 21:41, 3/4> Hello."
}

test "a time is read whole if more than blanks parts it from the words" {
  time = each("9:41 Am", "21:41 3/4")
  header = each(
    "[TIME] NAME: TEXT",
    "TIME NAME: TEXT",
    "NAME (TIME) TEXT",
    "NAME TIME: TEXT",
    "NAME TIME - TEXT",
    "NAME TIME\nTEXT",
  )

  text = write(header, time, "Ann", "Hello.") + write(header, time, "Bob", "Hi.")
  expect outline(parse(text.repeat(2)))[..2] == ["Ann @ {time}> Hello.", "Bob @ {time}> Hi."]
}

test "a header keeps what it needs in order to fit a layout that's passed" {
  layout = Layout(each("NAME DATETIME TEXT", "NAME TIME\tTEXT"))
  expect outline(parse("Ann 21:41 3/4\tHello.", layout: layout)) == ["Ann @ 21:41 3/4> Hello."]
}

// By itself, "Ann 9:41 3/4 - or so" is as good a header of "NAME TIME - TEXT". The commonest layout
// is chosen, so most of the turns here are plain.
test "a time is the header's alone, and all that follows it is the speaker's" (
  first: (Timestamp, Speech),
  second: (Timestamp, Speech),
) {
  (template, pattern) = each(
    ("NAME TIME TEXT", "NAME TIME TEXT"),
    ("NAME   TIME\u{a0}TEXT", "NAME TIME TEXT"),
    ("NAME TIME\tTEXT", "NAME TIME TEXT"),
    ("NAME | TIME TEXT", "NAME | TIME TEXT"),
    ("[NAME] TIME TEXT", "[NAME] TIME TEXT"),
    ("**NAME** TIME TEXT", "**NAME** TIME TEXT"),
  )

  var text = "", expected = List<Text>()
  for (name, (time, speech)) in [("Ann", first), ("Speaker 2", second)] {
    for words in ["Well.", speech.text(), "So."] {
      text.add(write(template, time.text(), name, words))
      expected.push("{name} @ {time.text()}> {words}")
    }
  }

  transcript = parse(text.repeat(2), layout: Layout(pattern))
  expect outline(transcript) == expected + expected and transcript.doubts.is_empty()
  expect parse(text.repeat(2)) == transcript
}

test "such words are evidence for the layout, as any others are" {
  words = each("3/4, I think.", "Am, I mean.")
  expect outline(parse("Ann 01:00 How many?\nBob 01:04 {words}"))
    == ["Ann @ 01:00> How many?", "Bob @ 01:04> {words}"]
}
