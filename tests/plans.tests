// Lines of a message that start with a day, or a date with no year.

import transcripts { Doubt, Layout, parse }
import ./helpers { outline, speakers }

test "a plan stays in its message" {
  participants: List<Text>? = each(none, some(["Ann", "Bob"]))
  text = """
    12/31/20, 9:41 PM - Ann: Plan for the weekend
    Saturday 10:30 - football
    Sunday 14:00 - Lunch: at Mum's
    Bring boots!
    12/31/20, 9:42 PM - Cy left
    12/31/20, 9:43 PM - Bob: Fine
    """

  transcript = parse(text, participants, each(none, some(Layout("DATETIME - NAME: TEXT"))))
  expect transcript.layout?.pattern == "DATETIME - NAME: TEXT"
  expect transcript.entries.map(entry => entry.line_number) == [1, 5, 6]
  expect speakers(transcript) == ["Ann", "Bob"]
  expect outline(transcript)[1..]
    == ["notice @ 12/31/20, 9:42 PM> Cy left", "Bob @ 12/31/20, 9:43 PM> Fine"]
  expect transcript.doubts == [
    Doubt { line_number: 2, reason: :kept_as_text },
    Doubt { line_number: 3, reason: :rejected_name("Lunch") },
  ]
}

test "so it does among headers with only a time, or only a date" {
  (time, line) =
    each(("9:41", "Saturday 10:30 works for me"), ("2021-01-05", "1/2 of us can't come"))
  text = "{time} Ann: When?\n{time} Bob: Hm.\n{line}\n{time} Ann: Good.\n{time} Bob: Yes."
  transcript = parse(text, ["Ann", "Bob"])
  expect transcript.entries.size == 4 and transcript.turns()[1].text == "Hm.\n{line}"
  expect transcript.doubts == [Doubt { line_number: 3, reason: :kept_as_text }]
}

test "where most headers have no year, a notice needs none" {
  transcript = parse(
    "May 5, 9:41 - Ann: hi\nMay 5, 9:42 - Cy left\nMay 5, 9:43 - Bob: yo\nMay 6, 9:00 - Ann: bye"
  )
  expect outline(transcript)[1] == "notice @ May 5, 9:42> Cy left"
  expect speakers(transcript) == ["Ann", "Bob", "Ann"] and transcript.doubts.is_empty()
}
