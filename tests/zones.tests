// Times that end with a zone, and names and words that are spelled like one.

import transcripts { Doubt, Layout, parse }
import ./helpers { outline, write }

test "a zone ends the time" {
  (template, date, pattern) = each(
    ("TIME NAME: TEXT", "", "TIME NAME: TEXT"),
    ("[TIME] NAME: TEXT", "", "[TIME] NAME: TEXT"),
    ("NAME (TIME): TEXT", "", "NAME (TIME): TEXT"),
    ("NAME  TIME\nTEXT", "", "NAME TIME"),
    ("TIME - NAME: TEXT", "1/5/21, ", "DATETIME - NAME: TEXT"),
  )

  var text = "", expected = List<Text>()
  for (time, name, words) in [
    ("9:41 PM EST", "Ann", "hi"),
    ("6:42 PM PST", "Bob", "hello"),
    ("9:43 PM EST", "Ann", "lunch?"),
    ("6:44 PM PST", "Bob", "yes"),
  ] {
    text.add(write(template, date + time, name, words))
    expected.push("{name} @ {date}{time}> {words}")
  }

  transcript = parse(text)
  expect outline(transcript) == expected and transcript.doubts.is_empty()
  expect transcript.layout?.pattern == pattern
  expect parse(text, participants: ["Ann", "Bob"]) == transcript
  expect parse(text, layout: Layout(pattern)) == transcript
}

test "so does an offset, but not a phone number" {
  transcript = parse("""
    2021-01-05 21:41:05 +0100 Ann: hi
    2021-01-05T15:42:05-05:00 Bob: hello
    2021-01-05 21:43:05 +4477 0090 0123: me too
    """)

  expect outline(transcript) == [
    "Ann @ 2021-01-05 21:41:05 +0100> hi",
    "Bob @ 2021-01-05T15:42:05-05:00> hello",
    "+4477 0090 0123 @ 2021-01-05 21:43:05> me too",
  ]
}

test "a zone is the name if there's no other, and so is a word that starts like one" {
  name = each("JST", "ESTHER")
  transcript = parse("0:04 {name}: Where?\n0:09 MQ: Leeds.\n0:12 {name}: When?\n0:15 MQ: In 1968.")
  expect transcript.doubts.is_empty()
  expect outline(transcript)
    == ["{name} @ 0:04> Where?", "MQ @ 0:09> Leeds.", "{name} @ 0:12> When?", "MQ @ 0:15> In 1968."]
}

test "a zone is a word where only blanks part the time from the words" {
  transcript = parse("""
    Ann 01:00 When do we call?
    Bob 01:04 EST is five hours behind.
    Ann 01:09 So at noon?
    Bob 01:12 Yes.
    """)

  expect transcript.turns().size == 4 and transcript.doubts.is_empty()
  expect outline(transcript)[1] == "Bob @ 01:04> EST is five hours behind."
}

test "a damaged header of JST's is flagged under that name, and set apart as anyone's is" {
  transcript = parse("[9:41] Ann: a\n[9:42] Bob: b\n0:04 JST: Leeds")
  expect transcript.doubts == [Doubt { line_number: 3, reason: :other_layout("JST") }]

  dated = parse("1/5/21 9:41 MQ: a\n1/5/21 9:42 JST: b\n1/5/21 9:43 JST:c")
  expect outline(dated)[2] == "notice @ 1/5/21 9:43> JST:c"
  expect dated.doubts == [Doubt { line_number: 3, reason: :other_layout("JST") }]
}

test "someone else's empty message shows that JST is a name" {
  expect outline(parse("0:04 JST – Ann: hi\n0:05 MQ – \n0:06 JST – I left"))
    == ["JST @ 0:04> Ann: hi", "MQ @ 0:05> ", "JST @ 0:06> I left"]
}
