// Times that have no brackets, and stand where a turn's words would start.

import transcripts { Doubt, Layout, parse }
import ./helpers { fill, outline, speakers }
import ./time_helpers { Speech, Timestamp }

const interview = """
  Ann Lee: 00:00 So where did you grow up?
  Speaker 2: 00:04 In Leeds.
  Ann Lee: 00:11 And then?
  Speaker 2: 00:15 Hull.
  """

test "a time on every turn belongs to the header" {
  transcript = parse(interview)
  expect transcript.layout?.pattern == "NAME: TIME TEXT" and transcript.doubts.is_empty()
  expect outline(transcript) == [
    "Ann Lee @ 00:00> So where did you grow up?",
    "Speaker 2 @ 00:04> In Leeds.",
    "Ann Lee @ 00:11> And then?",
    "Speaker 2 @ 00:15> Hull.",
  ]
}

test "an unknown speaker's turns count too" {
  transcript = parse(interview, participants: ["Ann Lee"])
  expect outline(transcript) == [
    "Ann Lee @ 00:00> So where did you grow up?",
    "Speaker 2 (unknown) @ 00:04> In Leeds.",
    "Ann Lee @ 00:11> And then?",
    "Speaker 2 (unknown) @ 00:15> Hull.",
  ]

  expect transcript.doubts
    == [2, 4].map(n => Doubt { line_number: n, reason: :unknown_name("Speaker 2") })
}

test "a layout that's passed leaves the time in the words" {
  expect outline(parse(interview, layout: Layout("NAME: TEXT")))[1] == "Speaker 2> 00:04 In Leeds."
}

test "tabs or several spaces may surround the time" {
  text = """
    Ann:\t00:00:00\tHello.
    Bob:\t00:00:04\t10:30 suits me.
    Ann:\t00:00:09\tGood.
    Bob:\t00:00:12\tYes.
    """

  transcript = parse(each(text, text.replace("\t", " ".repeat(10)), text.replace(":\t", "\t")))
  expect transcript.doubts.is_empty()
  expect outline(transcript) == [
    "Ann @ 00:00:00> Hello.",
    "Bob @ 00:00:04> 10:30 suits me.",
    "Ann @ 00:00:09> Good.",
    "Bob @ 00:00:12> Yes.",
  ]
}

test "the words may start on the next line" {
  text = "Ann: 0:00\nHello.\nBob: 0:04\nHi.\nAnn: 0:09\nWell.\nBob: 0:12\nYes."
  transcript = parse(text.replace(": ", each(": ", "\t")))
  expect transcript.doubts.is_empty()
  expect outline(transcript)
    == ["Ann @ 0:00> Hello.", "Bob @ 0:04> Hi.", "Ann @ 0:09> Well.", "Bob @ 0:12> Yes."]
}

test "what closes every time is part of the header" {
  (time, closing, pattern) = each(
    ("0:04", " - ", "NAME: TIME - TEXT"),
    ("0:04", " | ", "NAME: TIME | TEXT"),
    ("21:41 3/4", "\n", "NAME: TIME"),
  )

  transcript = parse("Ann: {time}{closing}Hello.\nBob: {time}{closing}Hi.\n".repeat(2))
  expect transcript.layout?.pattern == pattern
  expect outline(transcript)[..2] == ["Ann @ {time}> Hello.", "Bob @ {time}> Hi."]
}

test "a full-width colon may have a blank after it, or not" {
  colon = each("\u{ff1a}", "\u{ff1a} ")
  transcript = parse("张三{colon}0:00\n你好\n李四{colon}0:04 再见\n".repeat(2))
  expect outline(transcript)[..2] == ["张三 @ 0:00> 你好", "李四 @ 0:04> 再见"]
}

test "a header that has a time takes no second one" {
  header = each("[9:41] Ann: ", "Ann: [9:41] ", "Ann 9:41 ")
  expect outline(parse("{header}10:30 suits me\n".repeat(4)))[0] == "Ann @ 9:41> 10:30 suits me"
}

test "a chat about when to meet keeps its words" {
  lines = [
    "Ann: When shall we meet?",
    "Bob: 10:30 suits me",
    "Ann: 11:00 is better",
    "Bob: 11:15 then",
    "Ann: 11:15 it is",
  ]

  (first, end) = each((0, 5), (1, 3), (1, 4))
  transcript = parse(lines[first..end].join("\n"))
  expect transcript.layout?.pattern == "NAME: TEXT"
  expect outline(transcript) == lines[first..end].map(line => line.replace(": ", "> "))
}

fn with_third_line(line: Str) -> Text {
  "Ann: 00:00 Hello.\nBob: 00:04 Hi.\n{line}\nAnn: 00:09 Well.\nBob: 00:15 Bye."
}

test "one turn with no time leaves all the times in the words" {
  transcript = parse(with_third_line("Cy: Sorry I'm late."))
  expect transcript.layout?.pattern == "NAME: TEXT"
  expect speakers(transcript) == ["Ann", "Bob", "Cy", "Ann", "Bob"]
}

test "a line that starts no turn needs no time" {
  transcript = parse(with_third_line("Note: bring a coat"))
  expect transcript.layout?.pattern == "NAME: TIME TEXT" and transcript.turns().size == 4
  expect outline(transcript)[1] == "Bob @ 00:04> Hi.\nNote: bring a coat"
}

// A header that has no time.
table Style | template: Str     | pattern: Str {
  colon     | "NAME: "          | "NAME: TEXT"
  spaces    | "NAME:          " | "NAME: TEXT"
  colon_tab | "NAME:\t"         | "NAME: TEXT"
  tab       | "NAME\t"          | "NAME\tTEXT"
  bold      | "**NAME:** "      | "**NAME:** TEXT"
  square    | "[NAME]: "        | "[NAME]: TEXT"
  indented  | "  NAME: "        | " NAME: TEXT"
}

fn Style.header(self, name: Str) -> Text { fill(@template, name: name) }

// What comes between a time and the words.
table Gap | blanks: Str {
  space   | " "
  spaces  | "          "
  tab     | "\t"
  newline | "\n"
}

table Voice | display_name: Str {
  ann       | "Ann Lee"
  numbered  | "Speaker 2"
  one_word  | "Moderator"
  chinese   | "张三"
}

data Remark { voice: Voice, time: Timestamp, gap: Gap, speech: Speech }

test "a time is the header's if four or more turns all start with one, and else a word" (
  remarks: [Remark],
  is_one_untimed: Bool,
) {
  style = each(Style.all)
  var text = "", timed = List<Text>(), untimed = List<Text>()
  for (name, words) in [("Ann Lee", "Hello."), ("Speaker 2", "Hi.")] {
    text.add("{style.header(name)}0:00 {words}\n")
    timed.push("{name} @ 0:00> {words}")
    untimed.push("{name}> 0:00 {words}")
  }

  for remark in remarks {
    (name, time, words) = (remark.voice.display_name, remark.time.text(), remark.speech.text())
    text.add("{style.header(name)}{time}{remark.gap.blanks}{words}\n")
    timed.push("{name} @ {time}> {words}")
    untimed.push("{name}> {time}{remark.gap.blanks}{words}")
  }

  if is_one_untimed {
    text.add("{style.header("Cy")}Sorry I'm late.\n")
    untimed.push("Cy> Sorry I'm late.")
  }

  expect outline(parse(text))
    == if timed.size >= 4 and not is_one_untimed { timed } else { untimed }
}

// With a time, a tab or bold type makes a layout distinctive, and names are judged by other rules.
test "a contact who's named after another keeps their turns, and a label gets none" {
  style = each(Style.all)
  talk = ["Ann", "Bob", "Ann from work", "Ann", "Ann from work"]
  text = "{style.header("Duration")}45:12\n"
    + talk.map(name => "{style.header(name)}0:04 Hi.\n").join("")

  transcript = parse(text)
  expect outline(transcript)[1..] == talk.map(name => "{name} @ 0:04> Hi.")
  expect transcript.entries[0].kind == :preamble
}

test "the times stay in the words if taking them out would cost a turn" {
  text = "[Ann] 0:00\nHello.\n[Ann from work] 0:04 Hi.\n".repeat(2)
  expect outline(parse(text))[..2] == ["Ann> 0:00\nHello.", "Ann from work> 0:04 Hi."]
}

table Lead | written: Str {
  usual    | "Ann"
  capitals | "BOB"
  shouted  | "CY"
  lower    | "mum"
  verb     | "Ann from work"
  initials | "PS"
  label    | "Note"
  phrase   | "Two things"
  words    | "some more"
  sentence | "And then he said"
}

test "the times come out of the words, and cost nobody a turn, whatever the names" (
  leads: [(Lead, Bool)],
  has_list: Bool,
) {
  style = each(Style.all)
  var text = "{style.header("Ann")}0:00 Hello.\n".repeat(2)
  for (lead, has_time) in leads {
    is_timed = has_time or lead is :usual | :capitals | :shouted | :verb
    text.add("{style.header(lead.written)}{if is_timed { "0:04 " } else { "" }}Hi.\n")
  }

  participants: List<Text>? = if has_list { ["Ann"] } else { none }
  before = parse(text, participants, Layout(style.pattern)).turns()
  transcript = parse(text, participants)
  after = transcript.turns()
  for turn in before {
    expect after.any(kept => kept.line_number == turn.line_number and kept.speaker == turn.speaker)
  }

  is_covered = before.size >= 4 and before.all(turn => turn.text.starts_with("0:0"))
  expect after.all(turn => (turn.time is not none) == is_covered)
  expect parse(text, participants, transcript.layout) == transcript
}
