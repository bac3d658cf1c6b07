import transcripts { Layout, Part, Turn, parse }
import ./helpers { outline }

fn turn_saying(text: Str) -> Turn {
  parse("Ann: {text}", layout: Layout("NAME: TEXT")).turns()[0]
}

test "asides within a turn" {
  aside = each(
    "[laughs]",
    "[the mayor]",
    "[00:12:03]",
    "[...]",
    "[phone\nrings]",
    "(long pause)",
    "(Inaudible 00:12)",
    "<Media omitted>",
  )

  turn = turn_saying("Well {aside} yes")
  expect turn.text == "Well {aside} yes"
  expect turn.parts() == [Part.words("Well "), Part.aside(aside), Part.words(" yes")]
  expect turn.spoken() == "Well yes"
}

test "brackets that are the speaker's own" {
  text = each(
    "it was (I think) May",
    "(I love music)",
    "lunch (12:30)",
    "items[i] = [1, 2]",
    "[a link](url)",
    "a < b > c",
    "[never closed",
    "sad :( or :)",
    "[]",
  )

  expect turn_saying(text).parts() == [Part.words(text)]
}

test "a turn may be nothing but asides" {
  turn = turn_saying("[sighs][nods]")
  expect turn.parts() == [Part.aside("[sighs]"), Part.aside("[nods]")] and turn.spoken() == ""
}

fn outline_of(text: Str) -> List<Text> { outline(parse(text, participants: ["Ann", "Bob"])) }

test "an aside between turns is an entry of its own" {
  expect outline_of("Ann: a\n[pause]\n\n(door, noise)\nBob: b\n[Tape: ends]")
    == ["Ann> a", "aside> [pause]", "aside> (door, noise)", "Bob> b", "aside> [Tape: ends]"]

  expect outline_of("[0:01] Ann: a\n[0:05] [laughter]\n[0:09] Bob: b")[1]
    == "aside> [0:05] [laughter]"
}

test "an aside doesn't cut a speaker off from their words" {
  expect outline_of("Ann: a\n[pause]\nb\nBob:\n[nods]") == ["Ann> a\n[pause]\nb", "Bob> [nods]"]
}

test "nor does it where the pattern has no space before the words" {
  expect outline_of("Ann:a\nBob:\n[nods]\nAnn:b\nBob:c")[1..3] == ["Bob> [nods]", "Ann> b"]
  expect outline_of("Ann\u{ff1a}a\nBob\u{ff1a}\n[nods]") == ["Ann> a", "Bob> [nods]"]
}

test "in a dated chat, a bracketed line was typed by the sender" {
  expect outline_of("1/5/21, 9:41 - Ann: a\n[sighs]") == ["Ann @ 1/5/21, 9:41> a\n[sighs]"]
}

table Phrase | written: Str      | is_aside: Bool {
  word       | "well"            | false
  chinese    | "你好"            | false
  remark     | "(I think)"       | false
  index      | "items[i]"        | false
  link       | "[a](url)"        | false
  indexes    | "grid[i][j][k]"   | false
  cue_link   | "[music](a.mp3)"  | false
  picture    | "![noise](a.png)" | false
  smile      | ":)"              | false
  laugh      | "[laughs]"        | true
  two_lines  | "[door\nslams]"   | true
  pause      | "(long pause)"    | true
  attachment | "<Media omitted>" | true
}

test "spoken() has all of the words, in order, and none of the asides" (phrases: [(Phrase, Bool)]) {
  ending = each("\n", "\r\n", "\r")
  var text = "", words = List<Str>()
  for (phrase, ends_line) in phrases {
    text.add(
      "{phrase.written.replace("\n", ending)}{if ends_line { "{ending}(0:04) " } else { " " }}"
    )
    if not phrase.is_aside { words += phrase.written.words().list() }
  }

  // The last word keeps an aside from becoming an entry of its own.
  spoken = turn_saying("{text}end").spoken()
  expect spoken.words().list() == words + ["end"]
  expect not (spoken.contains("  ") or spoken.contains("{ending} ")) and spoken == spoken.trim()
}

test "a link's text and a second index are the speaker's own" {
  text = each("see [the music](https://a.example)", "grid[i][j] = 0")
  expect turn_saying(text).spoken() == text
}

test "a time in parentheses is an aside just where it starts a line" {
  expect turn_saying("[laughs](10:30) yes").spoken() == "(10:30) yes"
  expect turn_saying("a\r(10:30) b").spoken() == "a\rb"
}

test "a cue is an aside even before another" {
  expect turn_saying("a [laughs]{each("(pause)", "(long pause)", "[nods]")} b").spoken() == "a b"
}
