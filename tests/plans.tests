// Lines of a message that start with a day, or a date with no year.

import transcripts { Doubt, Layout, parse }
import ./helpers { doubtful_lines, entry_lines, outline, speakers, write }

test "a plan stays in its message" {
  participants: List<Text>? = each(none, some(["Ann", "Bob"]))
  text = """
    12/31/20, 9:41 PM - Ann: Plan for the weekend
    Saturday 10:30 - football
    Sunday 14:00 - Lunch: at Mum's
    Bring boots!
    12/31/20, 9:42 PM - Cy left
    12/31/20, 9:43 PM - Bob: Fine
    """

  transcript = parse(text, participants, each(none, some(Layout("DATETIME - NAME: TEXT"))))
  expect transcript.layout?.pattern == "DATETIME - NAME: TEXT"
  expect entry_lines(transcript) == [1, 5, 6]
  expect speakers(transcript) == ["Ann", "Bob"]
  expect outline(transcript)[1..]
    == ["notice @ 12/31/20, 9:42 PM> Cy left", "Bob @ 12/31/20, 9:43 PM> Fine"]
  expect transcript.doubts == [
    Doubt { line_number: 2, reason: :kept_as_text },
    Doubt { line_number: 3, reason: :rejected_name("Lunch") },
  ]
}

test "so it does among headers with only a time, or only a date" {
  (time, line) =
    each(("9:41", "Saturday 10:30 works for me"), ("2021-01-05", "1/2 of us can't come"))
  text = "{time} Ann: When?\n{time} Bob: Hm.\n{line}\n{time} Ann: Good.\n{time} Bob: Yes."
  transcript = parse(text, ["Ann", "Bob"])
  expect transcript.entries.size == 4 and transcript.turns()[1].text == "Hm.\n{line}"
  expect transcript.doubts == [Doubt { line_number: 3, reason: :kept_as_text }]
}

test "where most headers have no year, a notice needs none" {
  transcript = parse(
    "May 5, 9:41 - Ann: hi\nMay 5, 9:42 - Cy left\nMay 5, 9:43 - Bob: yo\nMay 6, 9:00 - Ann: bye"
  )
  expect outline(transcript)[1] == "notice @ May 5, 9:42> Cy left"
  expect speakers(transcript) == ["Ann", "Bob", "Ann"] and transcript.doubts.is_empty()
}

test "half of the headers isn't most" {
  half = "May 5, 9:41 - Ann: a\nMay 5, 9:42 - Cy left\n5/5/21, 9:43 - Ann: b"
  expect outline(parse(half))[0] == "Ann @ May 5, 9:41> a\nMay 5, 9:42 - Cy left"
  expect parse(half).doubts == [Doubt { line_number: 2, reason: :kept_as_text }]

  most = parse("{half}\nMay 6, 9:00 - Ann: c")
  expect outline(most)[1] == "notice @ May 5, 9:42> Cy left" and most.doubts.is_empty()
}

table Day     | written: Str {
  weekday     | "Saturday"
  shouted     | "SUNDAY,"
  relative    | "Today"
  month_first | "May 5,"
  day_first   | "5th of May"
  with_day    | "Sat 5 May"
  numeric     | "1/2"
}

table FullDate | written: Str {
  numeric      | "12/31/20,"
  iso          | "2021-01-05"
  named        | "May 5, 2021"
  short_year   | "5 May 21,"
  dashed       | "05-Jan-21"
  with_day     | "Saturday, 2 January 2021"
  chinese      | "2021年1月5日"
}

table Words | written: Str {
  plain     | "football"
  proper    | "Football"
  arrival   | "Cy has joined"
  ornament  | "*** party ***"
  aside     | "[laughs]"
  label     | "Lunch: at Mum's"
  sentence  | "so he said: bring boots"
}

// The TEXT may start with a name.
table Start | template: Str | clock: Str {
  android   | "TIME - TEXT" | "9:41 PM"
  iphone    | "[TIME] TEXT" | "21:41:05"
  pidgin    | "(TIME) TEXT" | "21:41"
  bare      | "TIME TEXT"   | "21:41"
}

data Plan { day: Day, words: Words }

type Plans = List<Plan> where it.size <= 3

fn Start.line(self, date: Str, words: Str) -> Text {
  write(@template, "{date} {@clock}".trim_start(), words: words)
}

test "whatever is planned, for whatever day, it's its speaker's words and is flagged" (
  start: Start,
  date: FullDate?,
  plans: Plans,
  has_list: Bool,
) {
  usual = date?.written else ""
  chat = (start.line(usual, "Ann: a") + start.line(usual, "Bob: b")).repeat(2)
  planned = plans.map(plan => start.line(plan.day.written, plan.words.written)).join("")
  participants: List<Text>? = if has_list { ["Ann", "Bob"] } else { none }

  transcript = parse("{chat}{planned}Bring boots!\n{chat}", participants)
  expect transcript.entries.size == 8 and transcript.turns()[3].text == "b\n{planned}Bring boots!"
  expect doubtful_lines(transcript) == List.filled_by(plans.size, index => 5 + index)
  for index, plan in plans {
    reason = transcript.doubts[index].reason
    expect if plan.words.written.has(':') {
      reason is :rejected_name(_)
    } else {
      reason == :kept_as_text
    }
  }
}

test "a notice is still one if it has a year, or most headers have none" {
  (start, day, full) = (each(Start.all), each(Day.all).written, each(FullDate.all).written)
  (usual, own) = each((full, full), (day, full), (day, day), ("Monday", day))
  chat = start.line(usual, "Ann: a") + start.line(usual, "Bob: b")
  transcript = parse("{chat}{start.line(own, "Cy left")}{chat}")
  expect transcript.entries[2].kind is :notice(notice) and notice.text == "Cy left"
  expect transcript.doubts.is_empty()
}

const dated = "1/5/21, 9:41 - Ann: a\n1/5/21, 9:42 - Cy: b\n1/5/21, 9:43 - Ann: c\n"

test "such a line starts a turn for a participant, or for someone who has another header" {
  text = "{dated}Sunday 14:00 - Bob: d\nMay 5, 14:00 - CY: e\n"
  expect speakers(parse(text)) == ["Ann", "Cy", "Ann", "CY"]
  expect speakers(parse(text, ["Ann", "Bob"]))
    == ["Ann", "Cy (unknown)", "Ann", "Bob", "CY (unknown)"]
}

test "plans don't vouch for each other" {
  transcript = parse(dated + "Sunday 14:00 - Lunch: d\n".repeat(each(2, 3)))
  expect speakers(transcript) == ["Ann", "Cy", "Ann"]
  expect transcript.doubts.all(doubt => doubt.reason == :rejected_name("Lunch"))
}

test "nor is one a notice for what it says" {
  line = each("Saturday Club joined the meeting", "Monday has left")
  transcript = parse("Ann: a\nAnn: b\nAnn: c\n{line}")
  expect outline(transcript)[2..] == ["Ann> c\n{line}"]
  expect transcript.doubts == [Doubt { line_number: 4, reason: :kept_as_text }]
}

test "nor for the mark that an iPhone puts before its own text" {
  transcript = parse("[1/5/21, 9:41:00] Ann: a\n".repeat(2) + "[May 5, 9:42:00] Cy: \u{200e}b")
  expect transcript.entries.size == 2
  expect transcript.doubts == [Doubt { line_number: 3, reason: :rejected_name("Cy") }]
}

test "a date with no year counts in a header even if it follows the time" {
  text = "21:41, 31/12 - Ann: a\n21:42, 31/12 - Bob: b\n31/12 21:43 - Cy left"
  expect outline(parse(text))[2] == "notice @ 31/12 21:43> Cy left"
}

test "a day with a line to itself is still a divider" {
  transcript = parse("[9:41] Ann: a\n\nSaturday\n[9:42] Bob: b")
  expect outline(transcript)[1] == "day> Saturday"
}
