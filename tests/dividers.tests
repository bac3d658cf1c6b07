import transcripts { Doubt, parse }
import ./helpers { outline, talk }

const timed = "[9:41] Ann: a\n[9:42] Bob: b\n"
const dated = "1/5/21, 9:41 - Ann: a\n1/5/21, 9:42 - Bob: b\n"

test "a divider gives its day to the turns below it" {
  (line, day) = each(
    ("--- Day changed Wed Jan 06 2021", "Wed Jan 06 2021"),
    ("------ Tuesday, January 5, 2021 ------", "Tuesday, January 5, 2021"),
    ("## Day 2", "Day 2"),
    ("[Yesterday]", "Yesterday"),
    ("\n2021/01/05(Tue)", "2021/01/05(Tue)"),
  )

  transcript = parse("{timed}{line}\n\n[8:00] Ann: c\n[8:01] Bob: d")
  expect outline(transcript)[1..3] == ["Bob @ 9:42> b", "day> {day}"]
  expect transcript.turns().map(turn => turn.day else "none") == ["none", "none", day, day]
  expect transcript.doubts.is_empty()
}

test "a date that may end a message is flagged" {
  (before, line_number) = each((timed, 3), (talk + "\n", 6), (dated + "\n", 4))
  transcript = parse("{before}5 May 2021")
  expect outline(transcript).last() == "day> 5 May 2021"
  expect transcript.doubts == [Doubt { line_number, reason: :doubtful_divider }]
}

test "a date that's part of a message stays there" {
  text = each(
    talk + "5 May 2021",
    dated + "5 May 2021",
    timed + "Monday\nor later",
    timed + "- Monday",
    timed + "[9:43] Ann:\n\n5 May 2021",
    timed + "Monday is fine",
  )

  transcript = parse(text)
  expect transcript.entries.all(entry => entry.kind is :turn(_)) and transcript.doubts.is_empty()
}

test "a decorated date with more text after it stays there, and is flagged" {
  transcript = parse("{timed}-- Monday --\nswim")
  expect outline(transcript)[1] == "Bob @ 9:42> b\n-- Monday --\nswim"
  expect transcript.doubts == [Doubt { line_number: 3, reason: :kept_as_text }]
}

test "a phone number is no day, and no part of a time" {
  expect outline(parse("{timed}\n555-12-3456\n[9:43] Ann: c"))[1] == "Bob @ 9:42> b\n\n555-12-3456"
  expect outline(parse("Ann 0:01 a\nBob 0:04 555-12-3456 is mine\nAnn 0:06 c"))[1]
    == "Bob @ 0:04> 555-12-3456 is mine"
}

test "a hearing's day is a divider too, and is flagged if it's bare" {
  (line, is_bare) = each(("=== DAY 2 ===", false), ("DAY 2", true))
  transcript = parse("--- Day changed to 06 Jan 2021\n21:41 <ann> hi\n{line}\n21:42 <bob> yo")
  expect outline(transcript)
    == ["day> 06 Jan 2021", "ann @ 21:41> hi", "day> DAY 2", "bob @ 21:42> yo"]
  expect transcript.turns().map(turn => turn.day else "none") == ["06 Jan 2021", "DAY 2"]
  expect transcript.doubts
    == if is_bare { [Doubt { line_number: 3, reason: :doubtful_divider }] } else { [] }
}
