// Lines that have a time, and then words with no name.

import transcripts { Doubt, Layout, parse }
import ./helpers { fill, outline, speakers, write }
import ./time_helpers { Time }

const interview: List<Text> = [
  "So where did you grow up?",
  "In Leeds.",
  "Okay.",
  "Yeah. We moved there in the spring.",
  "Right.",
  "Yeah. It was a long time ago.",
]

fn expect_no_speakers(text: Str) {
  transcript = parse(text)
  expect transcript.layout is none
  expect outline(transcript) == ["preamble> {text.trim()}"]
  expect transcript.doubts == [Doubt { line_number: 1, reason: :no_layout }]
  expect parse(text, participants: ["Ann", "Bob"]) == transcript
}

test "timed lines that name nobody have no layout" {
  template = each("[00:TIME] TEXT", "[TIME.500] TEXT", "[TIME.000 --> TIME.900] TEXT")
  var text = ""
  for index, seconds in ["00", "04", "06", "07", "11", "12"] {
    text.add(write(template, "00:{seconds}", words: interview[index]))
  }

  expect_no_speakers(text)
}

table Remark   | words: Str {
  question     | "So where did you grow up?"
  sentence     | "We lived by the river."
  wrapped      | "In Leeds.\nby the river"
  place        | "In Leeds."
  assent       | "Yeah."
  bare         | "Yeah"
  unpunctuated | "mostly in the spring"
  name         | "Ann."
  capitals     | "BBC."
  silence      | "[BLANK_AUDIO]"
  dashed       | "- Right."
  period       | "Yeah. We moved there."
  initials     | "TV. That was all we had."
  title        | "Mr. Lee was our teacher."
  hyphen       | "Right - I think so."
  dash         | "Leeds — or near it."
  dialogue     | "- Yeah. We did."
}

fn timed_line(template: Str, time: Time, words: Str) -> Text {
  written = if template.starts_with("TIME") { time.start.text() } else { time.in_brackets() }
  fill(template, written, words: words)
}

// README.md's limit is a file in which most lines look like headers, so each remark is an answer.
test "nobody speaks in a timed text that names nobody" (exchanges: [(Time, Remark)]) {
  template = each(
    "[TIME] TEXT\n",
    "[TIME]   TEXT\r\n\r\n",
    "(TIME): TEXT\n",
    "TIME TEXT\n",
    "TIME\tTEXT\n",
    "[2024-03-03 TIME] TEXT\n",
  )

  var text = ""
  for (time, remark) in exchanges {
    text.add(timed_line(template, time, "And then what?"))
    text.add(timed_line(template, time, remark.words))
  }

  if not text.is_empty() { expect_no_speakers(text) }
}

test "a name may have its words on the next line" {
  transcript = parse("[9:41 AM] Ann{each("\n", "\n\n")}hello\n[9:42 AM] Bob\nhi")
  expect transcript.layout?.pattern == "[TIME] NAME" and transcript.doubts.is_empty()
  expect outline(transcript) == ["Ann @ 9:41 AM> hello", "Bob @ 9:42 AM> hi"]
}

test "empty messages and notices don't hide the speakers" {
  others = "[9:43] Cy joined the chat.\n".repeat(3)
  expect speakers(parse("[9:41] Ann\nhello\n[9:42] Bob\n{others}[9:45] Ann"))
    == ["Ann", "Bob", "Ann"]
}

test "a period or a dash ends a name if that's usual in the file" {
  (first, second) = each(("Q", "A"), ("Ann", "Bob"))
  mark = each(". ", " - ")
  text = "[0:01] {first}{mark}Where?\n[0:02] {second}{mark}Home.\n[0:03] I think it was."
  expect speakers(parse(text + "\n[0:04] [door slams]".repeat(2))) == [first, second]
}

test "a tool may give a name only when the speaker changes" {
  header = each("Ann: ", "[Ann] ", "<Ann> ", "Ann\t")
  expect speakers(parse("[0:01] {header}Hi.\n{"[0:02] Yeah.\n[0:03] Right. So.\n".repeat(3)}"))
    == ["Ann"]
}

test "a participant's header with words settles it" {
  text = "[0:01] Ann - We moved\n[0:02] in the spring.\n[0:03] It was long ago."
  expect parse(text).layout is none
  expect speakers(parse(text, participants: ["Ann"])) == ["Ann"]
}

test "a layout that's passed is used even so" {
  text = interview.map(words => "[0:04] {words}\n").join("")
  expect speakers(parse(text, layout: Layout("[TIME] NAME. TEXT")))
    == ["In Leeds", "Okay", "Yeah", "Right", "Yeah"]
}
