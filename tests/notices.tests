import transcripts { Doubt, parse }
import ./helpers { doubtful_lines, outline, talk, write }

test "a timed line with no speaker is a notice, and keeps its own further lines" {
  transcript =
    parse("1/5/21, 9:40 - Ann: a\n1/5/21, 9:41 - New description\nBe kind\n1/5/21, 9:42 - Bob: b")
  expect outline(transcript)[1] == "notice @ 1/5/21, 9:41> New description\nBe kind"
  expect transcript.doubts.is_empty()
}

test "a notice with a colon is flagged" {
  transcript = parse("1/5/21, 9:40 - Ann: a\n1/5/21, 9:41 - Ann changed the subject to \"A: B\"")
  expect outline(transcript)[1] == "notice @ 1/5/21, 9:41> Ann changed the subject to \"A: B\""
  expect doubtful_lines(transcript) == [2]
}

test "an iPhone's notices are told from its attachments" {
  transcript = parse(
    "[1/5/21, 9:40:00] Book club: \u{200e}Messages are encrypted.\n"
      + "\u{200e}[1/5/21, 9:41:00] Ann: \u{200e}image omitted\n[1/5/21, 9:42:00] Bob: nice"
  )

  expect outline(transcript) == [
    "notice @ 1/5/21, 9:40:00> Book club: \u{200e}Messages are encrypted.",
    "Ann @ 1/5/21, 9:41:00> image omitted",
    "Bob @ 1/5/21, 9:42:00> nice",
  ]

  expect transcript.doubts == [Doubt { line_number: 1, reason: :doubtful_notice }]
}

test "IRC's notices and actions" {
  timed =
    parse("--- Log opened\n21:41 <ann> a\n21:42 -!- bob [b@host] has joined\n21:43  * ann waves")
  expect outline(timed) == [
    "notice> --- Log opened",
    "ann @ 21:41> a",
    "notice @ 21:42> -!- bob [b@host] has joined",
    "notice @ 21:43> * ann waves",
  ]

  expect timed.doubts.is_empty()
  expect outline(parse("<ann> a\n* bob waves\n<bob> b"))[1] == "notice> * bob waves"
  expect outline(parse("<ann> a\n- eggs\n<bob> b"))[0] == "ann> a\n- eggs"
}

test "an arrival with no time is a doubtful notice" {
  line = each("Cy Young joined the meeting.", "Ann has left")
  transcript = parse(talk + line)
  expect outline(transcript)[4] == "notice> {line}"
  expect transcript.doubts == [Doubt { line_number: 5, reason: :doubtful_notice }]
}

test "bullets and stories stay in their turn" {
  line = each("* milk", "- eggs", "Ann left.", "He left the room.", "Ann left the keys")
  transcript = parse(talk + line)
  expect outline(transcript)[3] == "Bob> d\n{line}" and transcript.doubts.is_empty()
}

test "an ornament in the middle of a message stays there, and is flagged" {
  transcript = parse("{talk}*** big news ***\nwe won")
  expect outline(transcript)[3] == "Bob> d\n*** big news ***\nwe won"
  expect transcript.doubts == [Doubt { line_number: 5, reason: :kept_as_text }]
}

test "a timed line that may be speech is flagged either way" {
  bracketed = parse("[0:01] Ann: a\n[0:05] and so on\n[0:09] Bob: b")
  expect outline(bracketed)[1] == "notice @ 0:05> and so on" and doubtful_lines(bracketed) == [2]

  plain = parse("0:01 Ann: we met at\n10:30 or so\n0:09 Ann: b")
  expect outline(plain)[0] == "Ann @ 0:01> we met at\n10:30 or so" and doubtful_lines(plain) == [2]
}

test "so is speech that has a notice's verb, or starts with a dash" {
  transcript =
    parse("[0:01] Ann: a\n[0:05] and then my father left\n[0:07] - Did he?\n[0:09] Bob: b")
  expect doubtful_lines(transcript) == [2, 3]
}

table Word | written: Str {
  pronoun  | "we"
  name     | "Mum"
  noun     | "school"
  left     | "left"
  started  | "started"
  joined   | "joined."
  dash     | "-"
  dashes   | "--"
  caption  | ">>"
}

test "timed words are in a turn, or else flagged" (first: Word, more: [Word]) {
  (header, time) = each(("[0:01] Ann:", "[0:05]"), ("0:01 Ann:", "0:05"), ("0:01 - Ann:", "0:05 -"))
  words = ([first] + more).map(word => word.written).join(" ")
  transcript = parse("{header} a\n{header} b\n{time} {words}\n{header} c")
  expect doubtful_lines(transcript).has(3) or transcript.turns()[1].text.ends_with(words)
}

test "a timed line that's plainly a notice isn't flagged" {
  line = each("*** Cy changed the topic", "Cy has joined", "Cy Young left the meeting")
  transcript = parse("[0:01] Ann: a\n[0:05] {line}\n[0:09] Bob: b")
  expect outline(transcript)[1] == "notice @ 0:05> {line}" and transcript.doubts.is_empty()
}

test "an ornamented last line is flagged if it has words" {
  transcript = parse("""
    [9:41] Ann: I got the job
    !!! wow
    [9:42] Bob: great
    -----
    [9:43] Ann: at the bridge
    --> go left
    [9:44] *** Cy changed the topic
    [9:45] Bob: ok
    """)

  notices = transcript.entries.filter(entry => entry.kind is :notice(_))
  expect transcript.turns().size == 4 and notices.map(entry => entry.line_number) == [2, 4, 6, 7]
  expect transcript.doubts == [2, 6].map(n => Doubt { line_number: n, reason: :doubtful_notice })
}

test "but not in IRC" {
  transcript = parse("<ann> hi\n*** cy has quit\n<bob> hello\n<ann> lunch?\n<bob> yes")
  expect outline(transcript)[1] == "notice> *** cy has quit" and transcript.doubts.is_empty()
}

table Opening | written: Str {
  nothing     | ""
  bangs       | "!!! "
  arrow       | "--> "
  stars       | "*** "
  rule        | "=== "
  action      | "* "
  day         | "Today "
}

test "a last line of words is in its turn, or else flagged" (opening: Opening, word: Word) {
  header = each(
    "NAME: TEXT",
    "NAME - TEXT",
    "[9:41] NAME: TEXT",
    "NAME  0:03\nTEXT",
    "1/5/21, 9:41 - NAME: TEXT",
    "2021-01-05 NAME: TEXT",
  )
  line = "{opening.written}{word.written} {each("now", "42", "好", "٤٢", "has left")}"
  chat = (write(header, name: "Ann", words: "a") + write(header, name: "Bob", words: "b")).repeat(2)
  transcript = parse("{chat}{line}\n{chat}")
  expect doubtful_lines(transcript).has(chat.count("\n") + 1)
    or transcript.turns()[3].text == "b\n{line}"
}

test "a last line with no letter or digit is a notice with no doubt" {
  line = each("-----", "=== ===", "*** 🎉 ***")
  transcript = parse(talk + line)
  expect outline(transcript)[4] == "notice> {line}" and transcript.doubts.is_empty()
}
