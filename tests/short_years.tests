// Dates with a month's name and a year of two digits.

import transcripts { parse }
import ./helpers { fill, fill_date, outline, turn_lines, write }

test "two digits between a month and a time are the year" {
  (header, pattern) = each(
    ("[TIME] NAME: TEXT", "[DATETIME] NAME: TEXT"),
    ("TIME - NAME: TEXT", "DATETIME - NAME: TEXT"),
    ("NAME (TIME): TEXT", "NAME (TIME): TEXT"),
  )

  var text = "", expected = List<Text>()
  for (time, name, words) in [
    ("5 May 21, 9:41", "Ann", "hi"),
    ("5 May 21, 9:42", "Bob", "hello"),
    ("6 May 21, 9:43", "Ann", "lunch?"),
    ("6 May 21, 9:44", "Bob", "yes"),
  ] {
    text.add(write(header, time, name, words))
    expected.push("{name} @ {time}> {words}")
  }

  transcript = parse(text)
  expect outline(transcript) == expected and transcript.doubts.is_empty()
  expect transcript.layout?.pattern == pattern
}

test "two digits that start the time are its hour" {
  expect outline(parse("5 May 21:41 - Ann: hi\n5 May 21:42 - Bob: hello"))
    == ["Ann @ 5 May 21:41> hi", "Bob @ 5 May 21:42> hello"]
}

test "after a bare name, they're the day" {
  transcript = parse("""
    Speaker 1 May 15 9:41
    hi
    Speaker 2 May 15 9:42
    hello
    Speaker 1 May 15 9:43
    hi
    Speaker 2 May 15 9:44
    hello
    """)

  expect transcript.turns().size == 4 and outline(transcript)[0] == "Speaker 1 @ May 15 9:41> hi"
}

table DateForm | template: Str {
  british      | "DAY May YEAR"
  ordinal      | "DAYth of September, YEAR"
  german       | "DAY. Jan. YEAR"
  weekday      | "Wed, DAY MAR YEAR"
  trailing     | "DAY May YEAR (Wed)"
  american     | "May DAY, YEAR"
}

table TimeOfDay | written: Str {
  comma         | ", 9:41"
  space         | " 21:41"
  at            | " at 9:41 PM"
  dash          | " - 21:41:05"
  dotted        | " 21.41"
  zoned         | " 9:41 PM EST"
  offset        | " 21:41:05 +0100"
}

type Day = Int where 1 <= it <= 31
type Year = Int where 0 <= it < 100

data Written { form: DateForm, day: Day, year: Year, time: TimeOfDay }

fn Written.text(self) -> Text { fill_date(@form.template, @day, @year) + @time.written }

test "a date that starts its line or its brackets is given whole" (
  first: Written,
  second: Written,
) {
  header = each(
    "TIME NAME: TEXT",
    "  TIME NAME: TEXT",
    "TIME - NAME: TEXT",
    "TIME\tNAME\tTEXT",
    "TIME <NAME> TEXT",
    "TIME NAME\nTEXT",
    "[TIME] NAME: TEXT",
    "(TIME) NAME - TEXT",
    "[TIME - TIME] NAME: TEXT",
    "NAME (TIME): TEXT",
    "NAME, [TIME]\nTEXT",
    "NAME: [TIME] TEXT",
    "[NAME] [TIME] TEXT",
  )

  var text = "", expected = List<Text>()
  for (name, time) in [("Ann", first.text()), ("Speaker 2", second.text())] {
    text.add(write(header, time, name, "10:30 suits me"))
    whole = if header.count("TIME") == 2 { "{time} - {time}" } else { time }
    expected.push("{name} @ {whole}> 10:30 suits me")
  }

  transcript = parse(text.repeat(2))
  expect outline(transcript) == expected + expected and transcript.doubts.is_empty()
  expect parse(text.repeat(2), layout: transcript.layout) == transcript
}

test "a line with nothing but such a date and a time starts no turn" (date: Written) {
  (header, line) = each(("NAME  0:03", date.text()), ("NAME (0:03)", "[{date.text()}]"))
  turns = "{fill(header, name: "Ann")}\nhi\n{fill(header, name: "Bob")}\nho\n"
  expect turn_lines(parse("{line}\n{turns}{line}\n{turns}")) == [2, 4, 7, 9]
}

test "a name keeps the number that it ends with" (number: Day, day: Day) {
  header = each("NAME TIME\nTEXT", "NAME TIME - TEXT", "[NAME TIME] TEXT", "NAME (host) TIME\nTEXT")
  (name, time) = ("Speaker {number}", "May {day.zero_pad(2)} 9:41")
  turns = parse(write(header, time, name, "hi").repeat(2)).turns()
  expect turns.size == 2 and turns[0].time == time and "{turns[0].speaker}".starts_with(name)
}
