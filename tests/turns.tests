import transcripts { Doubt, Layout, parse }
import ./helpers { doubtful_lines, outline, rejoined, talk, turn_lines }

test "a turn runs until the next header" {
  transcript = parse("A talk\n\nAnn: one\n  two\n\nthree\n\nBob:\nfour: 4 \nAnn: five\nBob:")
  expect transcript.layout?.pattern == "NAME: TEXT"
  expect turn_lines(transcript).first_items(2) == [3, 8]
  expect outline(transcript).first_items(2) == ["preamble> A talk", "Ann> one\n  two\n\nthree"]
  expect transcript.turns().last()?.text == ""
}

test "any line ending, and a byte-order mark" {
  ending = each("\n", "\r\n", "\r")
  text = "\u{feff}" + ["Ann: a", "b", "Bob: c", "Ann: d", "Bob: e", ""].join(ending)
  transcript = parse(text)
  expect outline(transcript) == ["Ann> a{ending}b", "Bob> c", "Ann> d", "Bob> e"]
  expect rejoined(transcript) == text
}

test "a line in another layout starts no turn" {
  transcript =
    parse("1/5/21, 9:41 - Ann: plan\n10:30 - Lunch: pizza\nBob: drinks\n1/5/21, 9:42 - Bob: ok")
  expect outline(transcript)
    == ["Ann @ 1/5/21, 9:41> plan\n10:30 - Lunch: pizza\nBob: drinks", "Bob @ 1/5/21, 9:42> ok"]
}

test "a layout that's given is used" {
  transcript =
    parse("Ann says: a\nBob says: b\nAnn says: c\nBob says: d", layout: Layout("NAME says: TEXT"))
  expect outline(transcript) == ["Ann> a", "Bob> b", "Ann> c", "Bob> d"]
}

test "a text with no layout is kept and flagged" {
  transcript = parse("\nJust prose.\nMore of it.")
  expect transcript.layout is none
  expect outline(transcript) == ["preamble> Just prose.\nMore of it."]
  expect transcript.doubts == [Doubt { line_number: 2, reason: :no_layout }]
}

test "an empty text has nothing in it" {
  transcript = parse("")
  expect transcript.entries.is_empty() and doubtful_lines(transcript).is_empty()
}

test "a chevron or a bar may follow the names, and be among the words too" {
  (text, pattern, third) = each(
    ("ann> hi\nbob> hello\nann> lunch? a > b\nbob> yes", "NAME> TEXT", "ann> lunch? a > b"),
    ("Ann | hi\nBob | hello\nAnn | tea | coffee\nBob | yes", "NAME | TEXT", "Ann> tea | coffee"),
  )

  transcript = parse(text)
  expect transcript.layout?.pattern == pattern and transcript.doubts.is_empty()
  expect transcript.turns().size == 4 and outline(transcript)[2] == third
}

test "a title, a plan, a slip, initials and a stranger in one chat" {
  lines = [
    "5/1/21, 9:41 μ.μ. - Dr. Lee: Plan",
    "Saturday 10:30 - clinic",
    "5/1/21, 9:4 - MQ: Yes?",
    "5/1/21, 9:43 μ.μ. - MQ: Fine",
    "5/1/21, 9:44 μ.μ. - Dr. Cole: Me too",
  ]

  ending = each("\n", "\r\n", "\r")
  transcript = parse(lines.join(ending), ["Dr. Lee", "Mara Quinn"])
  expect transcript.layout?.pattern == "DATETIME - NAME: TEXT"
  expect outline(transcript) == [
    "Dr. Lee @ 5/1/21, 9:41 μ.μ.> Plan{ending}{lines[1]}{ending}{lines[2]}",
    "Mara Quinn @ 5/1/21, 9:43 μ.μ.> Fine",
    "Dr. Cole (unknown) @ 5/1/21, 9:44 μ.μ.> Me too",
  ]

  expect transcript.doubts == [
    Doubt { line_number: 2, reason: :kept_as_text },
    Doubt { line_number: 3, reason: :other_layout("MQ") },
    Doubt { line_number: 5, reason: :unknown_name("Dr. Cole") },
  ]
}
