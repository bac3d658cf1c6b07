// Headers that don't fit the layout, for a slip in their time.

import transcripts { Doubt, Layout, parse }
import ./helpers { turn_lines, write }

const everyone: List<Text> = ["Jane Porter", "Mara Quinn"]

// Writes an interview whose second header has the `slip`.
fn interview(template: Str, slip: Str) -> Text {
  turns = [
    ("00:04", "Jane Porter", "Where?"),
    (slip, "Mara Quinn", "In Leeds."),
    ("00:09", "Jane Porter", "And?"),
    ("00:12", "Mara Quinn", "We moved."),
  ]

  turns.map(((time, name, words)) => write(template, time, name, words)).join("")
}

fn expect_second_flagged(text: Str, participants: List<Text>?) {
  transcript = parse(text, participants)
  expect turn_lines(transcript) == [1, 3, 4]
  expect transcript.doubts == [Doubt { line_number: 2, reason: :other_layout("Mara Quinn") }]
}

test "a header with a slip in its time starts no turn, and is flagged" {
  slip = each("00:7", "00:60", "00;07", "00: 07", "??:??", "00:07 | Edited 00:08")
  expect_second_flagged(interview("[TIME] NAME: TEXT", slip), each(none, some(everyone)))
}

test "wherever the time stands" {
  expect_second_flagged(interview(each("NAME (TIME): TEXT", "TIME NAME: TEXT"), "00:7"), everyone)
}

test "a sentence after an aside isn't" {
  text = interview("[TIME] NAME: TEXT", "laughs").replace("Quinn: In Leeds.", "Quinn knows.")
  expect parse(text, each(none, some(everyone))).doubts.is_empty()
}

table Style | pattern: Str                        | time: Str      | is_bracketed: Bool {
  square    | "[TIME] NAME: TEXT"                 | "00:04"        | true
  round     | "(TIME) NAME - TEXT"                | "9:41 PM"      | true
  irc       | "[TIME] <NAME> TEXT"                | "21:41"        | true
  above     | "[TIME] NAME"                       | "9:41 AM"      | true
  after     | "NAME (TIME): TEXT"                 | "00:01:02"     | true
  telegram  | "NAME, [DATETIME]"                  | "5.1.21 21:41" | true
  colon     | "NAME: [TIME] TEXT"                 | "0:04"         | true
  together  | "[NAME TIME] TEXT"                  | "0:04"         | true
  inside    | "[TIME NAME] TEXT"                  | "0:04"         | true
  sent      | "NAME to RECIPIENT (TIME): TEXT"    | "0:04"         | true
  bare      | "TIME NAME: TEXT"                   | "0:04"         | false
  android   | "DATETIME - NAME: TEXT"             | "1/5/21, 9:41" | false
  dated     | "DATE NAME: TEXT"                   | "2021-01-05"   | false
  tabs      | "TIME\tNAME\tTEXT"                  | "21:41"        | false
  zoom      | "TIME From NAME to RECIPIENT: TEXT" | "21:41:05"     | false
  otter     | "NAME TIME"                         | "0:03"         | false
  dashed    | "NAME TIME - TEXT"                  | "0:03"         | false
  opening   | "NAME: TIME TEXT"                   | "0:03"         | false
}

fn Style.line(self, time: Str, name: Str) -> Text { write(@pattern, time, name, "12 of them") }

table Person | written: Str       | listed: Str {
  plain      | "Mara Quinn"       | "Mara Quinn"
  shouted    | "MARA  QUINN"      | "Mara Quinn"
  initials   | "M.Q."             | "Mara Quinn"
  numbered   | "Speaker 2"        | "Speaker 2"
  phone      | "+44 7700 900123"  | "+44 7700 900123"
  flower     | "🌸"               | "🌸"
  guest      | "Élodie (guest)"   | "Élodie (guest)"
  titled     | "Dr. Bob van Dyke" | "Dr. Bob van Dyke"
}

table Key  | written: Str | needs_brackets: Bool {
  zero     | "0"          | false
  seventy  | "70"         | false
  colon    | ":"          | false
  spaced   | ": 7"        | false
  comma    | ", 1"        | false
  dash     | "1 - 2"      | false
  period   | "."          | false
  question | "?"          | false
  tilde    | "~"          | false
  letter   | "O"          | true
  word     | " Edited "   | true
  nested   | "[sic]"      | true
  remark   | "(or so)"    | true
}

type Keys = List<Key> where 1 <= it.size <= 6

test "whatever is typed for a time, a known speaker's line is a turn or is flagged" (
  style: Style,
  person: Person,
  keys: Keys,
  has_list: Bool,
) {
  slip =
    keys.map(key => if key.needs_brackets and not style.is_bracketed { "9" } else { key.written })
  line = style.line(slip.join(""), person.written)

  // With a list, they needn't have spoken.
  above = style.line(style.time, if has_list { "Ann" } else { person.written }).repeat(2)
  participants: List<Text>? = if has_list { ["Ann", person.listed] } else { none }
  layout = Layout(style.pattern)
  transcript = parse("{above}{style.line(style.time, "Ann")}{line}", participants, layout)

  is_turn = transcript.turns().any(turn => turn.line_number == 4)
  expect layout.fits(line) or not is_turn
  expect is_turn or transcript.doubts.any(doubt => doubt.line_number == 4)
}

test "in each of those layouts, the doubt has the whole name" {
  (style, person) = (each(Style.all), each(Person.all))
  text = style.line(style.time, "Speaker") + style.line("0:7", person.written)
  transcript = parse(text, ["Speaker", person.listed], Layout(style.pattern))
  expect transcript.doubts == [Doubt { line_number: 2, reason: :other_layout(person.written) }]
}

test "a time may be missing, or have a bracket too many" {
  (template, slip) =
    each(("TIME - NAME: TEXT", ""), ("[TIME] NAME: TEXT", "00:07]"), ("NAME (TIME): TEXT", "00:0("))
  expect_second_flagged(interview(template, slip), everyone)
}

test "a stranger's line, or one with more wrong than its time, isn't flagged" {
  (template, line) = each(
    ("[TIME] NAME: TEXT", "[00:7] Cy Young: Hello."),
    ("[TIME] NAME: TEXT", "[laughs] I know [sighs] Mara Quinn: no."),
    ("TIME NAME: TEXT", "about 7 Mara Quinn: no."),
    ("NAME  TIME\nTEXT", "Mara Quinn 2 years ago"),
    ("NAME  TIME\nTEXT", "Mara Quinn"),
    ("NAME TIME TEXT", "Mara Quinn knows"),
    ("TIME From NAME to Everyone: TEXT", "7 From Mara Quinn to town"),
  )

  expect parse(interview(template, "00:07") + line).doubts.is_empty()
}

test "a name that was rejected isn't someone who has a turn" {
  text = interview("TIME NAME: TEXT", "00:07") + "00:15 Note: a\n00:7 Note: b"
  expect parse(text).doubts == [Doubt { line_number: 5, reason: :rejected_name("Note") }]
}

test "a line that already has a doubt keeps it" {
  text = interview("TIME NAME: TEXT", "00:07") + "*** Mara Quinn: no"
  expect parse(text).doubts == [Doubt { line_number: 5, reason: :doubtful_notice }]
}
