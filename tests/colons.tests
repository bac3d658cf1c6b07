// Telling a new speaker from a line that merely contains a colon.

import transcripts { Doubt, Layout, parse }
import ./helpers { doubtful_lines, fill, speakers, talk }

const chat = "1/5/21, 9:41 - Ann: a\n1/5/21, 9:42 - Bob: b\n"

test "text before a colon stays in its turn, and is flagged" {
  lead = each("Note", "PS", "Step 2", "And then he said", "Two things", "shopping", "[Tape", "At 9")
  transcript = parse("{talk}{lead}: more")
  expect speakers(transcript) == ["Ann", "Bob", "Ann", "Bob"]
  expect transcript.turns()[3].text == "d\n{lead}: more"
  expect transcript.doubts == [Doubt { line_number: 5, reason: :rejected_name(lead) }]
}

test "a label doesn't become a speaker by recurring" {
  expect speakers(parse(talk + "Note: x\n".repeat(9))) == ["Ann", "Bob", "Ann", "Bob"]
}

test "initials that spell a label are a speaker if they take many turns" {
  expect speakers(parse("JD: a\nPS: b\nMS: c\n".repeat(3)))[..3] == ["JD", "PS", "MS"]
  expect not speakers(parse(talk.repeat(9) + "PS: x\n".repeat(3))).has("PS")
}

test "links, times and ratios aren't even doubtful" {
  transcript = parse("{talk}https://a.example\n10:30 suits me\nWe won 3:1")
  expect transcript.turns().size == 4 and transcript.doubts.is_empty()
}

test "a name that's used once starts a turn, and is flagged" {
  name = each("Cy", "Dr. Cy Young", "MODERATOR", "Audience member")
  transcript = parse("{talk}{name}: e")
  expect speakers(transcript)[4] == name
  expect transcript.doubts == [Doubt { line_number: 5, reason: :doubtful_name(name) }]
}

test "a name that's used twice is a speaker, in either case" {
  transcript = parse("{talk}Cy: e\nCY: f")
  expect speakers(transcript)[4..] == ["Cy", "CY"] and transcript.doubts.is_empty()
}

test "the other names set the style" {
  expect speakers(parse("ANN: a\nBOB: b\nBudget: c\nANN: d\nBOB: e"))
    == ["ANN", "BOB", "ANN", "BOB"]
  expect speakers(parse("ann: a\nbob: b\nann: c\ncy: d\ntwo things: e"))
    == ["ann", "bob", "ann", "cy"]
}

test "a name in another style is doubtful until it's common" {
  expect doubtful_lines(parse(talk + "mum: e\n".repeat(2))) == [5, 6]
  expect doubtful_lines(parse(talk + "mum: e\n".repeat(3))).is_empty()
  expect doubtful_lines(parse(talk.repeat(20) + "mum: e\n".repeat(3))) == [81, 82, 83]
}

test "after a full timestamp, one message makes a speaker" {
  name = each("Cy", "mum", "+44 7700 900123", "🌸")
  transcript = parse("{chat}1/5/21, 9:43 - {name}: c")
  expect speakers(transcript) == ["Ann", "Bob", name] and transcript.doubts.is_empty()
}

test "a notice with a colon isn't a speaker" {
  lead = each("Cy changed the subject to \"Plan", "Ann hat den Betreff zu „Plan", "Ann schrieb")
  transcript = parse("{chat}1/5/21, 9:43 - {lead}: B")
  expect speakers(transcript) == ["Ann", "Bob"] and doubtful_lines(transcript) == [3]
}

test "a contact may be named after another" {
  transcript = parse(chat + "1/5/21, 9:43 - Ann from work: c\n".repeat(3))
  expect speakers(transcript)[2] == "Ann from work" and transcript.doubts.is_empty()
}

test "an IRC rank is no part of the speaker" {
  expect speakers(parse("21:41 < ann> a\n21:42 <@ann> b\n21:43 <+bob> c")) == ["ann", "ann", "bob"]
}

test "a label in bold type leaves the stars out of the names and the words" {
  transcript = parse("**Ann:** a\n**Bob:** b\n**Note:** c\n**Ann:** d")
  expect transcript.layout?.pattern == "**NAME:** TEXT"
  expect transcript.turns().map(turn => turn.text) == ["a", "b\n**Note:** c", "d"]
}

table Lead | written: Str {
  speaker  | "Ann"
  guest    | "Cy Young"
  label    | "Date"
  step     | "Step 2"
  cue      | "laughs"
  phrase   | "Two things"
  sentence | "said Ann"
}

test "what encloses the names changes neither who speaks nor what's doubted" (leads: [Lead]) {
  header = each("**NAME:**", "**NAME**:", "[NAME]:", "<NAME>:", "【NAME】:")
  gap = each(" ", "")
  written = ["Ann", "Bob", "Ann"] + leads.map(lead => lead.written)
  plain = parse(written.map(name => "{name}:{gap}hi\n").join(""))
  enclosed = parse(written.map(name => "{fill(header, name: name)}{gap}hi\n").join(""))
  expect enclosed.layout?.pattern == "{header}{gap}TEXT"
  expect speakers(enclosed) == speakers(plain) and enclosed.doubts == plain.doubts
}

const tight_talk = "Ann:a\nBob:b\nAnn:c\nBob:d\n"

test "a link or a time isn't a speaker where no space follows the names" {
  line = each("https://a.example", "Lunch 12:30 ok?")
  transcript = parse(tight_talk + "{line}\n".repeat(3))
  expect speakers(transcript) == ["Ann", "Bob", "Ann", "Bob"]
  expect doubtful_lines(transcript) == [5, 6, 7]
}

table Inner | line: Str {
  link      | "https://a.example/?q=1"
  shouted   | "FTP://A.EXAMPLE"
  titled    | "Docs https://a.example"
  path      | `C:\Users`
  time      | "Lunch 12:30"
  verse     | "John 3:16 says so"
  score     | "Leeds 3:1"
}

test "a colon within a link or a number makes no speaker, in any layout" (
  lines: [Inner],
  has_list: Bool,
) {
  pattern = each("NAME:TEXT", "NAME: TEXT", "NAME\u{ff1a}TEXT", "TIME NAME:TEXT")

  // The last header's own colon is between digits.
  turns = [("Ann", "a"), ("Speaker 2", "b"), ("Ann", "c"), ("Speaker 2", "12 of them")]
  more = lines.map(inner => "\n{inner.line}").join("")
  text = turns.map(((name, words)) => fill(pattern, "9:41", name, "{words}{more}")).join("\n")
  participants: List<Text>? = if has_list { ["Ann", "Speaker 2"] } else { none }

  // The layout is passed, since enough lines like "Lunch 12:30" are rightly a vote for NAME TIME.
  layout = Layout(pattern)
  expect parse(text, participants, layout).turns().map(turn => ("{turn.speaker}", turn.text))
    == turns.map(((name, words)) => ("{name}", "{words}{more}"))
}

test "what encloses a name isn't part of it, even with no space after the colon" {
  transcript = parse("[Ann]:a\n[Bob]:b\n[Ann]:c", participants: ["Ann", "Bob"])
  expect speakers(transcript) == ["Ann", "Bob", "Ann"]
}
