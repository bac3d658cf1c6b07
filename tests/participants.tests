import transcripts { Doubt, Layout, Speaker, parse }
import ./helpers { doubtful_lines, outline, speakers }

test "an unknown name is flagged each time, and its words go to nobody else" {
  transcript = parse("Ann: a\nCy: b\nmore\nAnn: c\nCy: d", participants: ["Ann", "Bob"])
  expect outline(transcript) == ["Ann> a", "Cy (unknown)> b\nmore", "Ann> c", "Cy (unknown)> d"]
  expect transcript.turns()[1].speaker == Speaker.unknown("Cy")
  expect transcript.doubts == [2, 5].map(n => Doubt { line_number: n, reason: :unknown_name("Cy") })
}

test "a label stays in its turn, and is flagged" {
  transcript = parse("Ann: a\nNote: b", participants: ["Ann"])
  expect outline(transcript) == ["Ann> a\nNote: b"] and doubtful_lines(transcript) == [2]
}

test "a participant is a speaker, however unlikely the name" {
  name = each("Note", "the woman who was at the back of the room", "Bob left shift", "@home")
  transcript = parse("Ann: a\n{name}: b", participants: ["Ann", name])
  expect speakers(transcript) == ["Ann", name] and transcript.doubts.is_empty()
}

test "a speaker is spelled as in the list" {
  transcript = parse("JOSE\u{301}  LEE: a\nann: b", participants: ["José Lee", "Ann", "Ann"])
  expect speakers(transcript) == ["José Lee", "Ann"] and transcript.doubts.is_empty()
}

test "so is one whose listed name starts as an IRC rank does" {
  transcript = parse("@HOME: a\n@Ann: b\n+bob: c", participants: ["@home", "@ann", "ann", "Bob"])
  expect speakers(transcript) == ["@home", "@ann", "Bob"] and transcript.doubts.is_empty()
}

test "such a name is evidence for a layout, and is flagged in another" {
  expect speakers(parse("@home: a", participants: ["@home"])) == ["@home"]
  expect parse("Ann: a\nAnn: b\n@home - c", participants: ["Ann", "@home"]).doubts
    == [Doubt { line_number: 3, reason: :other_layout("home") }]
}

test "a name that could mean two participants is unknown" {
  transcript = parse("Alex: a\nalex: b\nALEX: c", participants: ["Alex", "alex"])
  expect speakers(transcript) == ["Alex", "alex", "ALEX (unknown)"]
}

test "part of a name isn't a match" {
  expect speakers(parse("Ann Lee: a\nAnn: b", participants: ["Ann Lee"]))
    == ["Ann Lee", "Ann (unknown)"]
}

test "an empty list is still a list" {
  expect speakers(parse("Ann: a\nBob: b", participants: [])) == ["Ann (unknown)", "Bob (unknown)"]
}

test "the list helps to choose the layout" {
  text = "Ann - stock\nBolts: 4\nNuts: 2\nBolts: 9\nBob - thanks"
  expect parse(text).layout?.pattern == "NAME: TEXT"
  expect speakers(parse(text, participants: ["Ann", "Bob"])) == ["Ann", "Bob"]
}

// The proofs take names.key's word for which spellings are the same name, so here it's written out.
table Spelling | written: Str     | person: Int {
  ann          | "Ann Lee"        | 1
  shouted      | "ANN LEE"        | 1
  spaced       | "Ann \u{a0}Lee"  | 1
  joined       | "AnnLee"         | 2
  longer       | "Ann Leek"       | 3
  first_name   | "Ann"            | 4
  accented     | "Ann Lée"        | 5
  combining    | "ANN LE\u{301}E" | 5
}

test "two spellings are one name just if they differ in case, spacing or encoding" {
  (header, listed) = (each(Spelling.all), each(Spelling.all))
  turns = parse("{header.written}: hi", [listed.written], Layout("NAME: TEXT")).turns()
  expect turns.map(turn => turn.speaker) == [
    if header.person == listed.person {
      Speaker.named(listed.written)
    } else {
      Speaker.unknown(header.written)
    },
  ]
}

test "a participant with a rank is found, even if the nickname starts with an underscore" {
  expect speakers(parse("21:41 <_ed> a\n21:42 <@_ed> b", participants: ["_ed"])) == ["_ed", "_ed"]
}

test "a rank changes nobody's turns, whatever a nickname may start with" {
  nickname = each("a", "Z", "é", "张", "_", "[x]", "\{x}", "\\", "^", "|", "`") + "ed"
  participants: List<Text>? = each(none, some([nickname]))
  text = "21:41 <{nickname}> a\n21:42 <{each("@", "+")}{nickname}> b"
  expect speakers(parse(text, participants)) == [nickname, nickname]
}
