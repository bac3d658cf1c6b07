// Lines that hold nothing but a date and a time, as under a meeting's title.

import transcripts { Doubt, parse }
import ./helpers { outline, speakers }

test "a meeting's date belongs to the preamble" {
  preamble = "Weekly sync\nMarch 3, 2024, 2:00PM\n32m 4s\n\n"
  transcript = parse("{preamble}Ann Lee   0:03\nHello everyone.\n\nApril   0:09\nHi.")
  expect transcript.entries[0].kind == :preamble and transcript.entries[0].source == preamble
  expect outline(transcript)[1..] == ["Ann Lee @ 0:03> Hello everyone.", "April @ 0:09> Hi."]
  expect transcript.doubts[0] == Doubt { line_number: 2, reason: :rejected_name("March 3, 2024,") }
}

test "people who are named like a month or a day still speak" {
  name = each("May", "June", "April", "Theresa May", "Jan", "Sun", "Wednesday")
  time = each("0:03", "10:30", "1:02:03", "12:04.500", "9:41 PM")
  header = each("NAME {time}", "NAME  {time}", "NAME ({time})", "[{time}] NAME")
  text = "{header.replace("NAME", "Ann")}\nhello\n{header.replace("NAME", name)}\nhi\n"
  expect speakers(parse(text.repeat(2))) == ["Ann", name, "Ann", name]
}

test "so do those whose headers have a date" {
  name = each("May", "April", "🌸")
  time = each("1/5/21 9:41", "05.01.21 21:41", "3 March 2024, 2:00PM")
  expect speakers(parse("Ann {time}\na\nAnn {time}\nb\n{name} {time}\nc")) == ["Ann", "Ann", name]
}

test "a participant's name isn't taken for a weekday" {
  text = "Ann 1/5/21 9:41\na\nSun 1/5/21 9:42\nb"
  expect speakers(parse(text, participants: ["Ann", "Sun"])) == ["Ann", "Sun"]
}
