// Dates with a month's name and a year of two digits.

import transcripts { parse }
import ./helpers { outline }

test "two digits between a month and a time are the year" {
  (header, pattern) = each(
    ("[TIME] NAME: ", "[DATETIME] NAME: TEXT"),
    ("TIME - NAME: ", "DATETIME - NAME: TEXT"),
    ("NAME (TIME): ", "NAME (TIME): TEXT"),
  )

  var text = "", expected = List<Text>()
  for (time, name, words) in [
    ("5 May 21, 9:41", "Ann", "hi"),
    ("5 May 21, 9:42", "Bob", "hello"),
    ("6 May 21, 9:43", "Ann", "lunch?"),
    ("6 May 21, 9:44", "Bob", "yes"),
  ] {
    text.add("{header.replace("TIME", time).replace("NAME", name)}{words}\n")
    expected.push("{name} @ {time}> {words}")
  }

  transcript = parse(text)
  expect outline(transcript) == expected and transcript.doubts.is_empty()
  expect transcript.layout?.pattern == pattern
}

test "two digits that start the time are its hour" {
  expect outline(parse("5 May 21:41 - Ann: hi\n5 May 21:42 - Bob: hello"))
    == ["Ann @ 5 May 21:41> hi", "Bob @ 5 May 21:42> hello"]
}

test "after a bare name, they're the day" {
  transcript = parse("""
    Speaker 1 May 15 9:41
    hi
    Speaker 2 May 15 9:42
    hello
    Speaker 1 May 15 9:43
    hi
    Speaker 2 May 15 9:44
    hello
    """)

  expect transcript.turns().size == 4 and outline(transcript)[0] == "Speaker 1 @ May 15 9:41> hi"
}
