// Lines that hold nothing but a date and a time, as under a meeting's title.

import transcripts { Doubt, parse }
import ./helpers { doubtful_lines, fill, fill_date, outline, speakers }

test "a meeting's date belongs to the preamble" {
  preamble = "Weekly sync\nMarch 3, 2024, 2:00PM\n32m 4s\n\n"
  transcript = parse("{preamble}Ann Lee   0:03\nHello everyone.\n\nApril   0:09\nHi.")
  expect transcript.entries[0].kind == :preamble and transcript.entries[0].source == preamble
  expect outline(transcript)[1..] == ["Ann Lee @ 0:03> Hello everyone.", "April @ 0:09> Hi."]
  expect transcript.doubts[0] == Doubt { line_number: 2, reason: :rejected_name("March 3, 2024,") }
}

table DateForm | template: Str {
  american     | "March DAY, 2024"
  british      | "DAY May 2024"
  no_year      | "April DAY"
  ordinal      | "June DAYth"
  weekday      | "Sunday, March DAY, 2024"
  short        | "Sun Mar DAY 2024"
  capitals     | "MARCH DAY 2024"
  dashed       | "DAY-Mar-24"
  numeric      | "DAY/3/2024"
  chinese      | "2024年3月DAY日"
}

table TimeOfDay | written: Str {
  twelve_hour   | "2:00PM"
  spaced        | "10:30 am"
  seconds       | "14:00:05"
  zoned         | "14:00 UTC"
}

type Day = Int where 1 <= it <= 31

test "a date and a time start no turn, even where a name would" (
  form: DateForm,
  day: Day,
  time: TimeOfDay,
  has_list: Bool,
) {
  header = each(
    "NAME TIME",
    "NAME   TIME",
    "NAME, TIME",
    "NAME — TIME",
    "NAME | TIME",
    "NAME (TIME):",
    "**NAME** (TIME)",
    "[NAME] [TIME]",
    "[TIME] NAME",
    "TIME - NAME",
  )

  date_line = fill(header, time.written, fill_date(form.template, day))
  opening = "Weekly sync\n{date_line}\n32m 4s\n"
  turns = "{fill(header, time.written, "Ann")}\nhello\n{fill(header, time.written, "May")}\nhi\n"
  participants: List<Text>? = if has_list { ["Ann", "May"] } else { none }

  transcript = parse("{opening}{turns}{date_line}\n{turns}", participants)
  expect speakers(transcript) == ["Ann", "May", "Ann", "May"]
  if (try transcript.layout).fits(date_line) {
    expect doubtful_lines(transcript).has(2) and doubtful_lines(transcript).has(8)
  }

  // Nor are such lines evidence for a layout.
  expect parse(opening, participants).layout is none
}

test "people who are named like a month or a day still speak" {
  name = each("May", "June", "April", "Theresa May", "Jan", "Sun", "Wednesday")
  time = each("0:03", "10:30", "1:02:03", "12:04.500", "9:41 PM")
  header = each("NAME TIME", "NAME  TIME", "NAME (TIME)", "[TIME] NAME")
  text = "{fill(header, time, "Ann")}\nhello\n{fill(header, time, name)}\nhi\n"
  expect speakers(parse(text.repeat(2))) == ["Ann", name, "Ann", name]
}

test "so do those whose headers have a date" {
  name = each("May", "April", "🌸")
  time = each("1/5/21 9:41", "05.01.21 21:41", "3 March 2024, 2:00PM")
  expect speakers(parse("Ann {time}\na\nAnn {time}\nb\n{name} {time}\nc")) == ["Ann", "Ann", name]
}

test "a participant's name isn't taken for a weekday" {
  text = "Ann 1/5/21 9:41\na\nSun 1/5/21 9:42\nb"
  expect speakers(parse(text, participants: ["Ann", "Sun"])) == ["Ann", "Sun"]
}

test "the number in a name isn't the day of the date after it" {
  text = "Speaker 1 May 5, 2021 9:41\nhi\nSpeaker 2 May 5, 2021 9:42\nho"
  expect outline(parse(text))
    == ["Speaker 1 @ May 5, 2021 9:41> hi", "Speaker 2 @ May 5, 2021 9:42> ho"]
}

test "a header's name and date come back whole, whatever the name ends with" (
  form: DateForm,
  day: Day,
) {
  name = each("Ann", "Speaker 2", "Guest 31", "Theresa May", "Mary Jan")
  date = fill_date(form.template, day)
  (time, gap) = each(("{date} 9:41", "\n"), ("{date}, 2:00PM", " "), (date, "\n"))
  expect outline(parse("{name} {time}{gap}hello\n".repeat(2)))
    == List.filled(2, "{name} @ {time}> hello")
}
