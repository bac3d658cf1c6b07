// A participant's name, where the layout asks for capitals or a time.

import transcripts { Doubt, Layout, parse }
import ./helpers { fill, outline, turn_lines }

const everyone: List<Text> = ["Jane Porter", "Mara Quinn"]

fn flagged(line_number: Int, name: Str) -> Doubt {
  Doubt { line_number, reason: :other_layout(name) }
}

test "a full name among initials is flagged" {
  transcript = parse(
    "Jane Porter\nWhere did you grow up?\nJP\nTake your time.\nMara Quinn\nIn Leeds.\n"
      + "JP\nAnd then?\nMQ\nWe moved.",
    everyone,
  )

  expect transcript.layout?.pattern == "NAME" and turn_lines(transcript) == [3, 7, 9]
  expect transcript.doubts == [flagged(1, "Jane Porter"), flagged(5, "Mara Quinn")]
}

test "so is one before a period" {
  transcript = parse("JP. Where?\nMara Quinn. In Leeds.\nJP. And then?\nMQ. We moved.", everyone)
  expect turn_lines(transcript) == [1, 3, 4] and transcript.doubts == [flagged(2, "Mara Quinn")]
}

test "so is one that lacks its time, but not one that starts a sentence" {
  transcript = parse(
    "Jane Porter  0:03\nWhere?\nMara Quinn\nIn Leeds.\nJane Porter  0:09\nMara Quinn came too?\n"
      + "Mara Quinn  0:12\nI did.",
    everyone,
  )

  expect turn_lines(transcript) == [1, 5, 7] and transcript.doubts == [flagged(3, "Mara Quinn")]
}

test "where words follow the headers, a name is words" {
  transcript = parse(
    "1/5/21, 9:41 - Jane Porter: Who's driving?\n1/5/21, 9:42 - Mara Quinn: Guess\nJane Porter",
    everyone,
  )

  expect turn_lines(transcript) == [1, 2] and transcript.doubts.is_empty()
}

test "it's flagged if most of the headers have their words below, and half isn't most" {
  (last, is_most) = each(("Ann: And?", false), ("Ann:\nAnd?", true))
  text = "Ann:\nWho came?\nMara Quinn\n{last}"
  transcript = parse(text, ["Ann", "Mara Quinn"])
  expect outline(transcript) == ["Ann> Who came?\nMara Quinn", "Ann> And?"]
  expect transcript.doubts == if is_most { [flagged(3, "Mara Quinn")] } else { [] }

  subtitles = parse("00:01.000 --> 00:02.000\n{text}", ["Ann", "Mara Quinn"])
  expect subtitles.is_subtitles
  expect outline(subtitles) == ["Ann @ 00:01.000 --> 00:02.000> Who came? Mara Quinn And?"]
  expect subtitles.doubts == if is_most { [flagged(4, "Mara Quinn")] } else { [] }
}

// Each of these has its words below it.
table Style | template: Str {
  bare      | "NAME"
  colon     | "NAME:"
  period    | "NAME."
  bracketed | "[NAME]"
  bold      | "**NAME**"
  otter     | "NAME  0:03"
  rev       | "NAME (00:01:02):"
  teams     | "[9:41 AM] NAME"
  telegram  | "NAME, [05.01.21 21:41]"
  discord   | "NAME — Today at 9:41 PM"
}

table Person | written: Str       | listed: Str {
  plain      | "Mara Quinn"       | "Mara Quinn"
  lower      | "mara  quinn"      | "Mara Quinn"
  one_word   | "Mara"             | "Mara"
  label      | "Page"             | "Page"
  titled     | "Dr. Bob van Dyke" | "Dr. Bob van Dyke"
  shouted    | "MR. RAY"          | "Mr. Ray"
  junior     | "Bob Ray Jr."      | "Bob Ray Jr."
  chinese    | "张三"             | "张三"
}

// The `line` follows a turn of Jane's, and has to start its own or be flagged.
fn expect_noticed(turn: Str, line: Str, person: Person, is_subtitles: Bool) {
  above = "{if is_subtitles { "0:00 --> 0:01\n" } else { "" }}{turn.repeat(2)}"
  transcript = parse("{above}{line}\nIn Leeds.\n{turn}", ["Jane Porter", person.listed])
  line_number = above.count("\n") + 1
  expect transcript.doubts.has(flagged(line_number, person.written))
    or transcript.turns()
      .any(found => found.line_number == line_number and found.speaker == :named(person.listed))
}

test "wherever headers have a line to themselves, a participant's name is a turn or is flagged" {
  (style, person) = (each(Style.all), each(Person.all))
  line = "{each("", "  ", "\u{200e}")}{person.written}{each("", " \r")}"
  is_subtitles = each(false, true) and not style.template.bytes.any(byte => byte.is_digit())
  turn = "{fill(style.template, name: "JP")}\nWhere?\n"
  expect_noticed(turn, line, person, is_subtitles)
}

test "so it is before a period, where that's what closes a name" {
  person = each(Person.all)
  line = "{person.written.trim_suffix(".")}.{each("", " Yes.", " Well. No.")}"
  expect_noticed("JP. Where?\n", line, person, each(false, true))
}

test "it's flagged even if no line fits the layout that's passed" {
  expect parse("Jane Porter\nWhere?", everyone, Layout("NAME")).doubts
    == [flagged(1, "Jane Porter")]
}

test "a stranger's name isn't, nor a name within a sentence, nor a blank line" {
  (talk, line) = (
    each("JP\nWhere?\nMQ\nLeeds.\n", "JP. Where?\nMQ. Leeds.\n"),
    each("Cy Young", "Cy Young. Yes.", "Mara Quinn knows.", "Ask Mara Quinn. She knows.", "\n"),
  )

  expect parse(talk + line, everyone + [""]).doubts.is_empty()
}

test "a name that already has a doubt keeps it" {
  transcript = parse("Ann  0:03\nWhen?\nAnn  0:09\nSoon.\nWednesday", ["Ann", "Wednesday"])
  expect transcript.doubts == [Doubt { line_number: 5, reason: :doubtful_divider }]
}
