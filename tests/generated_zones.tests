// Writes every zone that README.md lists, both as the end of a time and as a name or a word.

import transcripts { Layout, parse }
import ./helpers { doubtful_lines, fill, outline, turn_lines, write }
import ./time_helpers { Timestamp }

const zone_names: List<Text> = [
  "EST", "EDT", "CST", "CDT", "MST", "MDT", "PST", "PDT", "BST", "CET", "CEST", "IST", "JST",
  "AEST", "AEDT",
]

type ZoneName = Int where 0 <= it < zone_names.size
type Hours = Int where 0 <= it <= 14

table Minutes | written: Str {
  whole       | "00"
  half        | "30"
  quarters    | "45"
}

data Offset { is_east: Bool, hours: Hours, has_colon: Bool, minutes: Minutes }

fn Offset.text(self) -> Text {
  sign = if @is_east { "+" } else { "-" }
  "{sign}{@hours.zero_pad(2)}{if @has_colon { ":" } else { "" }}{@minutes.written}"
}

// These have a date and seconds, as a time needs in order to have an offset.
table FullTime | written: Str {
  iso          | "2021-01-05T21:41:05"
  fraction     | "2021-01-05 21:41:05.250"
  american     | "1/5/21, 9:41:05 PM"
  mail         | "Tue, 5 Jan 2021 21:41:05"
}

type Zoned = named(FullTime, ZoneName) | offset(FullTime, Offset, is_touching: Bool)

fn Zoned.text(self) -> Text {
  match self {
    :named(time, name) => "{time.written} {zone_names[name]}"
    :offset(time, offset, is_touching) =>
      "{time.written}{if is_touching { "" } else { " " }}{offset.text()}"
  }
}

table Style | template: Str {
  bare      | "TIME NAME: TEXT"
  dashed    | "TIME - NAME: TEXT"
  dashes    | "TIME – NAME – TEXT"
  bar       | "TIME | NAME: TEXT"
  colons    | "TIME: NAME: TEXT"
  comma     | "TIME, NAME: TEXT"
  tabs      | "TIME\tNAME\tTEXT"
  tab       | "TIME\tNAME: TEXT"
  irc       | "TIME <NAME> TEXT"
  zoom      | "TIME From NAME to Everyone: TEXT"
  above     | "TIME NAME\nTEXT"
  heading   | "TIME - NAME\nTEXT"
  square    | "[TIME] NAME: TEXT"
  after     | "NAME (TIME): TEXT"
  colon     | "NAME: [TIME] TEXT"
  otter     | "NAME  TIME\nTEXT"
  closed    | "NAME TIME - TEXT"
}

fn expect_times_whole(style: Style, times: [Text], has_list: Bool) {
  // The first two speak again and the third doesn't, so a zone may recur more than the names do.
  names: List<Text> = ["Ann", "Speaker 2", "Cy Young", "Ann", "Speaker 2"]
  var text = "", expected = List<Text>()
  for index, name in names.first_items(times.size) {
    text.add(write(style.template, times[index], name, "see you there"))
    expected.push("{name} @ {times[index]}> see you there")
  }

  participants: List<Text>? = if has_list { names } else { none }
  transcript = parse(text, participants)
  expect outline(transcript) == expected
  expect parse(text, participants, transcript.layout) == transcript
}

test "a time is given with its zone, which is no part of the name or the words" (
  usual: Zoned,
  other: Zoned,
  has_list: Bool,
) {
  times = [usual, usual, other, usual, usual].map(time => time.text())
  expect_times_whole(each(Style.all), times.first_items(each(2..=5)), has_list)
}

test "a zone's name needs no date or seconds" (time: Timestamp, name: ZoneName, has_list: Bool) {
  space = each(" ", "\u{202f}")
  times = List.filled(5, "{time.text()}{space}{zone_names[name]}")
  expect_times_whole(each(Style.all), times, has_list)
}

table Line | template: Str {
  ann      | "TIME - Ann: hi"
  bob      | "TIME - Bob: the answer: no"
  guest    | "TIME - Cy Young: well - maybe"
  arrival  | "TIME - Cy has joined"
  event    | "TIME - Ann changed the subject to \"A: B\""
  sequel   | "and so on"
}

test "a chat with a zone has the entries and the doubts that it has with UTC" (
  lines: [Line],
  name: ZoneName,
) {
  time = each("9:41 PM", "1/5/21, 21:41")
  template = "TIME - Messages are encrypted\n"
    + ([Line.ann, Line.bob] + lines).map(line => "{line.template}\n").join("")

  zone = zone_names[name]
  zoned = parse(fill(template, "{time} {zone}"))
  plain = parse(fill(template, "{time} UTC"))
  expect outline(zoned) == outline(plain).map(entry => entry.replace("UTC", zone))
  expect zoned.doubts == plain.doubts
}

test "an offset belongs to a time just if it's one that clocks have, after a date and seconds" {
  (time, has_offsets) = each(
    ("2021-01-05 21:41:05", true),
    ("2021-01-05 21:41", false),
    ("2021-01-05 21:41.5", false),
    ("21:41:05", false),
  )

  (hours, minutes) = (each("1", "00", "14", "15", "44"), each("0", "00", "15", "30", "45", "300"))
  number = "{each("+", "-")}{hours}{each("", ":")}{minutes}"
  digits = number[1..].replace(":", "")
  is_offset = has_offsets
    and digits.size == 4
    and not number[..3].has(':')
    and digits[..2] <= "14"
    and digits[2..] is "00" | "30" | "45"

  expect outline(
    parse("{time} {number} Ann: hi", ["Ann", "{number} Ann"], Layout("TIME NAME: TEXT"))
  ) == [if is_offset { "Ann @ {time} {number}> hi" } else { "{number} Ann @ {time}> hi" }]
}

test "a span is given whole, though its end may start as an offset does" {
  span = each(
    "1/5/21 09:41:05-09:45:10",
    "1/5/21 09:41:05 -10:30 AM EST",
    "1/5/21 00:00:04-00:30.500",
    "9:41 EST-10:30 EST",
    "2021-01-05T21:41:05-05:00 - 2021-01-05T21:42:05-05:00",
  )

  expect outline(parse("[{span}] Ann: hi")) == ["Ann @ {span}> hi"]
}

// Each of these could be read as more of a header, if the name before it were the time's zone.
table Remark | words: Str {
  question   | "Where?"
  place      | "Leeds"
  wrapped    | "Leeds\nby the river"
  colon      | "Leeds: that's where"
  label      | "Note: bring a coat"
  period     | "Yeah. We moved."
  dash       | "Well - maybe"
  long_dash  | "Well – maybe"
  bullet     | "-- well"
  date       | "May 5"
  time       | "10:30 suits me"
  empty      | ""
}

// These put nothing but a space between the time and the name.
const spaced_templates: List<Text> = [
  "TIME NAME: TEXT", "TIME NAME : TEXT", "TIME NAME:TEXT", "TIME NAME - TEXT", "TIME NAME – TEXT",
  "TIME NAME | TEXT", "TIME NAME. TEXT", "TIME NAME\tTEXT", "TIME NAME\nTEXT", "TIME NAME:\nTEXT",
]

// Describes the turns of the two who speak, and says which are flagged.
fn turns_of_pair(template: Str, name: Str, has_list: Bool) -> List<(Int, Bool, Text?, Text, Bool)> {
  pair: List<Text> = [name, "MQ"]
  transcript = parse(template.replace("XYZ", name), if has_list { pair } else { none })
  transcript.turns().filter(turn => pair.has("{turn.speaker}")).map(turn => {
    words = turn.text.replace(name, "XYZ")
    is_flagged = doubtful_lines(transcript).has(turn.line_number)
    (turn.line_number, turn.speaker == :named(name), turn.time, words, is_flagged)
  })
}

// XYZ is no zone, so its turns are the ones to expect.
fn expect_read_as_xyz(text: Str, name: Str, has_list: Bool) {
  expect turns_of_pair(text, name, has_list) == turns_of_pair(text, "XYZ", has_list)
}

test "someone who's named like a zone has the turns that anyone else would" (
  exchanges: [(Remark, Remark)],
  name: ZoneName,
  has_list: Bool,
) {
  (template, time) = (each(spaced_templates), each("0:04", "1/5/21 9:41:05 PM"))
  var text = write(template, time, "XYZ", "Where?") + write(template, time, "MQ", "In Hull")
  for (first, second) in exchanges.first_items(4) {
    text.add(write(template, time, "XYZ", first.words) + write(template, time, "MQ", second.words))
  }

  expect_read_as_xyz(text, zone_names[name], has_list)
}

test "even if nobody else speaks" {
  template = each(spaced_templates)
  text = Remark.all.map(remark => write(template, "0:04", "XYZ", remark.words)).join("")
  expect_read_as_xyz(text, "JST", each(false, true))
}

test "so does a name that's spelled like an offset, or that only starts like a zone" {
  name = each("+1230", "Est", "EST2", "CET_fan", "JST-san", "JST's mum", "IST(host)", "AESTHETE")
  time = "2021-01-05 21:41:05"
  expect outline(parse("{time} {name}: hi\n{time} MQ: ho\n".repeat(3)))[..2]
    == ["{name} @ {time}> hi", "MQ @ {time}> ho"]
}

test "a zone after a space is a word just where Am is" (zoned: Zoned) {
  time = zoned.text()
  text = each("Ann TIME hi\nBob TIME ho\n", "Ann: TIME hi\nBob: TIME ho\n").repeat(2)
  (start, zone) = time.cut_last(' ')
  expect outline(parse(fill(text, time)))[0]
    == if zoned is :offset(_, _, true) {
      "Ann @ {time}> hi"
    } else {
      "Ann @ {start}> {try zone} hi"
    }
}

test "a meeting's date line may have a zone" (zoned: Zoned) {
  transcript = parse("Weekly sync\n{zoned.text()}\n\n{"Ann  0:03\nhi\nBob  0:09\nho\n".repeat(2)}")
  expect turn_lines(transcript) == [4, 6, 8, 10]
}
