// Headers whose times have a fraction or a frame number, or are spans.

import transcripts { Doubt, Layout, parse }
import ./helpers { outline }

test "a span in square brackets" {
  text = "[00:00.000 --> 00:04.000] Ann: Hello there.\n[00:04.000 --> 00:08.500] Bob: Hi."
  transcript = parse(text)
  expect transcript.layout?.pattern == "[TIME] NAME: TEXT" and transcript.doubts.is_empty()
  expect outline(transcript)
    == ["Ann @ 00:00.000 --> 00:04.000> Hello there.", "Bob @ 00:04.000 --> 00:08.500> Hi."]
  expect parse(text, layout: Layout("[TIME] NAME: TEXT")) == transcript

  listed = parse(text, participants: ["Ann"])
  expect listed.turns().map(turn => turn.speaker) == [:named("Ann"), :unknown("Bob")]
  expect listed.doubts == [Doubt { line_number: 2, reason: :unknown_name("Bob") }]
}

test "one header with a span is enough" {
  expect outline(parse("[00:00:00 - 00:00:04] Ann: Hello."))
    == ["Ann @ 00:00:00 - 00:00:04> Hello."]
}

test "minutes and seconds with a fraction" {
  transcript =
    parse("00:00.500 Ann: Hello.\n00:04.500 Bob: Hi.\n00:08.500 Ann: Well.\n00:12.500 Bob: Yes.")
  expect transcript.doubts.is_empty()
  expect outline(transcript) == [
    "Ann @ 00:00.500> Hello.",
    "Bob @ 00:04.500> Hi.",
    "Ann @ 00:08.500> Well.",
    "Bob @ 00:12.500> Yes.",
  ]
}

test "a frame number" {
  transcript = parse("""
    [00:00:04:00] Ann: Hello.
    [00:00:09:00] Bob: Hi.
    [00:00:11:00] Ann: Well.
    [00:00:15:00] Bob: Yes.
    """)

  expect transcript.doubts.is_empty()
  expect outline(transcript) == [
    "Ann @ 00:00:04:00> Hello.",
    "Bob @ 00:00:09:00> Hi.",
    "Ann @ 00:00:11:00> Well.",
    "Bob @ 00:00:15:00> Yes.",
  ]
}

test "a span in round brackets" {
  transcript = parse("Ann (00:00 - 00:04): Hello there.\nBob (00:04-00:08): 10:30 suits me.")
  expect transcript.layout?.pattern == "NAME (TIME): TEXT"
  expect outline(transcript)
    == ["Ann @ 00:00 - 00:04> Hello there.", "Bob @ 00:04-00:08> 10:30 suits me."]
}

test "there are no spans outside brackets" {
  ann = each("Ann", "Ann (host)")
  text =
    "{ann} 9:41 - 10:30 suits me\nBob 9:42 - fine\n{ann} 9:43 - good\nBob 9:44 - 11:00 is better"
  expect outline(parse(text)) == [
    "{ann} @ 9:41> 10:30 suits me",
    "Bob @ 9:42> fine",
    "{ann} @ 9:43> good",
    "Bob @ 9:44> 11:00 is better",
  ]
}

test "a notice or an aside may have a span too" {
  transcript = parse("""
    [0:00 - 0:04] Ann: a
    [0:04 - 0:06] [laughter]
    [0:06 - 0:07] Bob joined
    [0:07 - 0:09] Bob: b
    """)

  expect outline(transcript) == [
    "Ann @ 0:00 - 0:04> a",
    "aside> [0:04 - 0:06] [laughter]",
    "notice @ 0:06 - 0:07> Bob joined",
    "Bob @ 0:07 - 0:09> b",
  ]
}

test "a span among a speaker's words is theirs" {
  words = each("(9:00 - 17:00) is when we open", "we open [9:00-17:00]")
  expect parse("[0:00 - 0:04] Ann: {words}").turns().map(turn => turn.spoken()) == [words]
}
