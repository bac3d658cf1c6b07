// Lines that look like headers, but aren't in the chosen layout.

import transcripts { Doubt, parse }
import ./helpers { doubtful_lines, outline, speakers, talk, write }

test "a speaker's name in another layout is flagged, and starts no turn" {
  line = each("Ann:e", "  Ann: e", "Ann - e", "[0:05] Ann - e", "Ann  0:05", "**Ann** e")
  transcript = parse(talk + line)
  expect outline(transcript)[3..] == ["Bob> d\n{line}"]
  expect transcript.doubts == [Doubt { line_number: 5, reason: :other_layout("Ann") }]
}

test "so is a participant who hasn't spoken" {
  transcript = parse(talk + "Cy - e", participants: ["Ann", "Bob", "Cy"])
  expect transcript.doubts == [Doubt { line_number: 5, reason: :other_layout("Cy") }]
}

test "so is anyone's full header" {
  transcript = parse("1/5/21, 9:41 - Ann: a\n1/5/21, 9:42 - Ann: b\n[1/4/21, 8:00] Cy: c")
  expect transcript.turns().size == 2
  expect transcript.doubts == [Doubt { line_number: 3, reason: :other_layout("Cy") }]
}

test "a damaged header isn't silently taken for a notice" {
  transcript = parse("1/5/21, 9:41 - Ann: a\n1/5/21, 9:42 - Ann: b\n1/5/21, 9:43 - Ann:c")
  expect transcript.doubts == [Doubt { line_number: 3, reason: :other_layout("Ann") }]
}

test "a sentence about a speaker isn't flagged" {
  expect parse(talk + each("Ann knows - I think", "Ann. Yes, her.", "Paris - France")).doubts
    .is_empty()
}

test "a deposition's other voices are flagged" {
  transcript =
    parse("BY MR. JONES:\nQ. Where?\nA. Home.\nTHE COURT: Speak up.\nQ. Where?\nA. Home.")
  expect speakers(transcript) == ["Q", "A", "Q", "A"]
  expect transcript.doubts == [
    Doubt { line_number: 1, reason: :other_layout("BY MR. JONES") },
    Doubt { line_number: 4, reason: :other_layout("THE COURT") },
  ]
}

test "so is a guest whose headers never have the time" {
  text = "[0:00] Host: Why?\nMara: Because.\n[0:10] Host: Thanks.\n[0:20] Host: Bye."
  expect parse(text).doubts == [Doubt { line_number: 2, reason: :other_layout("Mara") }]
  expect parse(text, participants: ["Host"]).doubts == parse(text).doubts
}

test "so is a stranger who keeps to another separator" {
  expect doubtful_lines(parse("{talk}Cy - e\nAnn: f\nCy - g")) == [5, 7]
}

test "so is a speaker whose words touch the colon, and start with a number" {
  expect parse("{talk}Ann:12 of them").doubts
    == [Doubt { line_number: 5, reason: :other_layout("Ann") }]
}

test "so is a speaker whose initials could end the time" {
  transcript = parse("0:01 JB: a\n0:04 PM: b\n0:08 JB: c", participants: ["JB", "PM"])
  expect transcript.doubts == [Doubt { line_number: 2, reason: :other_layout("PM") }]
}

test "so is a contact whose name starts with an ornament" {
  transcript = parse("1/5/21, 9:41 - Ann: a\n1/5/21, 9:42 - * Mum *: b")
  expect transcript.doubts == [Doubt { line_number: 2, reason: :other_layout("* Mum *") }]
}

table Style | template: Str {
  plain     | "NAME: TEXT"
  tight     | "NAME:TEXT"
  dashed    | "NAME - TEXT"
  bold      | "**NAME:** TEXT"
  bracketed | "[0:04] NAME: TEXT"
  timed     | "0:04 NAME: TEXT"
  rev       | "NAME (0:04): TEXT"
  otter     | "NAME  0:04\nTEXT"
  irc       | "21:41 <NAME> TEXT"
  android   | "1/5/21, 21:41 - NAME: TEXT"
}

// A guest speaks twice, and each time has to get a turn or a doubt.
fn expect_noticed(usual: Style, own: Style, guest: Str, words: Str, participants: List<Text>?) {
  hosts = (
    write(usual.template, name: "Ann", words: "hello")
      + write(usual.template, name: "Bob", words: "hello")
  ).repeat(3)
  aside = write(own.template, name: guest, words: words)
  transcript = parse("{hosts}{aside}{hosts}{aside}", participants)
  for before in [hosts, "{hosts}{aside}{hosts}"] {
    line_number = before.count("\n") + 1
    expect doubtful_lines(transcript).has(line_number)
      or transcript.turns().any(turn => turn.line_number == line_number)
  }
}

test "whichever two layouts are mixed, no guest's words silently go to somebody else" {
  (guest, words) = (each("Cy", "Dr. Cy Young", "MARA"), each("yes", "12 of them"))
  participants: List<Text>? = each(none, some(["Ann", "Bob"]), some(["Ann", "Bob", guest]))
  expect_noticed(each(Style.all), each(Style.all), guest, words, participants)
}

test "nor do a participant's, however odd the name" {
  (style, guest) = (each(Style.all), each("PM", "am", "UTC", "* Mum *", "- Cy", "!!!"))
  expect_noticed(style, style, guest, "yes", ["Ann", "Bob", guest])
}

test "a private message in Zoom doesn't make a speaker of its sender and recipient" {
  public = "10:01:02\t From  Ann : a\n10:01:05\t From  Bob : b\n"
  transcript = parse("{public}10:01:09\t From  Ann  to  Bob(Privately) : c\n".repeat(3))
  expect Set.of(speakers(transcript)) == Set.of(["Ann", "Bob"])
  expect doubtful_lines(transcript) == [3, 6, 9]
}

table Zoom | line: Str                                 | sender: Str {
  public   | "From Ann : hi"                           | "Ann"
  with_to  | "From Bob : going to town: yes"           | "Bob"
  private  | "From Ann to Bob(Privately) : hi"         | "Ann"
  direct   | "From  Bob  To  Ann (Direct Message): hi" | "Bob"
}

test "in any mix of Zoom's headers, each is its sender's turn or is flagged" (
  mix: [Zoom],
  has_list: Bool,
) {
  participants: List<Text>? = if has_list { ["Ann", "Bob"] } else { none }
  transcript = parse(mix.map(zoom => "10:01:02 {zoom.line}\n").join(""), participants)
  if transcript.layout is none { return }
  for index, zoom in mix {
    match transcript.turns().first_where(turn => turn.line_number == index + 1) {
      some(turn) => expect turn.speaker == :named(zoom.sender)
      none => expect doubtful_lines(transcript).has(index + 1)
    }
  }
}
