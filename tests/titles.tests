// Names that have a period or a dash in them, where a shorter name could end.

import transcripts { Doubt, parse }
import ./helpers { outline, speakers }

test "one remark doesn't cut every name down to its title" {
  transcript = parse("""
    [00:01] Dr. Lee: Any pain?
    [00:04] Mr. Ray: A little.
    [00:07] Dr. Lee: Where?
    [00:09] Mr. Ray: Here.
    [00:12] Dr. Cole: Let me see.
    """)

  expect transcript.layout?.pattern == "[TIME] NAME: TEXT" and transcript.doubts.is_empty()
  expect speakers(transcript) == ["Dr. Lee", "Mr. Ray", "Dr. Lee", "Mr. Ray", "Dr. Cole"]
  expect transcript.turns()[0].text == "Any pain?"
}

test "nor to an initial or a firm" {
  (a, b, c) = each(("J. Porter", "M. Quinn", "J. Quinn"), ("Acme - Ann", "Acme - Bob", "Acme - Cy"))
  (link, pattern, line_number) = each((": ", "NAME: TEXT", 5), ("  0:01\n", "NAME TIME", 9))
  turns = [(a, "Where?"), (b, "Leeds."), (a, "When?"), (b, "In 1968."), (c, "Tea?")]
  transcript = parse(turns.map(((name, words)) => "{name}{link}{words}\n").join(""))

  expect transcript.layout?.pattern == pattern and speakers(transcript) == [a, b, a, b, c]
  expect transcript.doubts == [Doubt { line_number, reason: :doubtful_name(c) }]
}

test "words that come back in a few headers are no part of a name" {
  transcript =
    parse("Q. Where?\nA. Leeds.\nQ. Exhibit 1: seen it?\nA. No.\nQ. Exhibit 1: sure?\nA. Yes.")
  expect speakers(transcript) == ["Q", "A", "Q", "A", "Q", "A"] and transcript.doubts.is_empty()
  expect outline(transcript)[2] == "Q> Exhibit 1: seen it?"
}

test "a longer name has to come back in more than half of the headers" {
  others = each(3, 4)
  remarks = List.filled_by(others, n => "[0:09] Dr. Cole{"s".repeat(n)}: c\n").join("")
  transcript = parse("[0:01] Dr. Lee: a\n[0:04] Mr. Ray: b\n".repeat(2) + remarks)
  expect speakers(transcript)[0] == if others == 3 { "Dr. Lee" } else { "Dr" }
}

test "it may be in lower case, be spelled like a label, or have its line to itself" {
  (a, b, c, link) = each(
    ("[0:01] dr. lee", "[0:04] mr. ray", "[0:09] dr. cole", ": "),
    ("Acme - sales", "Acme - support", "Acme - Cy", ": "),
    ("[0:01] Dr. Page", "[0:04] Mr. Link", "[0:09] Dr. Cole", ": "),
    ("SEN. LEE", "REP. RAY", "SEN. COLE", "\n"),
  )

  transcript = parse([a, b, a, b, c].map(header => "{header}{link}Hello\n").join(""))
  expect transcript.turns().map(turn => turn.text) == List.filled(5, "Hello")
}

test "a phrase, a label that two people use, or a whole answer is no part of a name" {
  (link, words) =
    each((" - ", "the answer: no"), (" – ", "well - no"), (" - ", "Note: no"), (". ", "YES"))
  transcript = parse("ANN{link}{words}\nBOB{link}{words}\n".repeat(3) + "ANN{link}Bye")
  expect outline(transcript)[..2] == ["ANN> {words}", "BOB> {words}"]
}

test "before a period, a word that two people say is no part of their names" {
  expect speakers(parse("[0:01] Ann - Yeah. Go on\n[0:04] Bob - Yeah. No\n".repeat(2)))[0] == "Ann"
  expect speakers(parse("[0:01] Acme - Ann. Go on\n[0:04] Acme - Bob. No\n".repeat(2)))[0]
    == "Acme - Ann"
}

test "participants don't lose their turns to longer names that aren't listed" {
  transcript = parse("Ann - Plan A: go\nBob - Plan B: stay\n".repeat(3), ["Ann", "Bob"])
  expect speakers(transcript)[..2] == ["Ann", "Bob"] and transcript.doubts.is_empty()
}

test "a chat that has a dialogue pasted into it keeps its whole names" {
  chat = "[0:01] Dr. Lee: a\n[0:04] Mr. Ray: b\n".repeat(2)
  transcript = parse("{chat}{"Q: why\nA: because\n".repeat(20)}[0:09] Dr. Cole: c")
  expect speakers(transcript) == ["Dr. Lee", "Mr. Ray", "Dr. Lee", "Mr. Ray", "Dr. Cole"]
}

test "so do subtitles" {
  names: List<Text> = ["Acme - Ann", "Acme - Bob", "Acme - Ann", "Acme - Bob", "Acme - Cy"]
  expect speakers(parse(names.map(name => "0:00 --> 0:01\n{name}: hi\n\n").join(""))) == names
}

test "headers whose name is the same either way count for the layout that has the whole names" {
  names: List<Text> = ["Ann", "Bob", "Ann", "Bob", "Leeds — Cy", "Leeds — Di"]
  expect speakers(parse(names.map(name => "{name} — Today at 9:41 PM\nhi\n").join(""))) == names
}

test "a layout that cuts the names elsewhere doesn't hide the one that has them whole" {
  names = List<Text>.filled(6, "Acme - Dr. Lee") + ["Acme - Dr. Cole", "J. Ray"]
  expect speakers(parse(names.map(name => "[0:01] {name} | well - maybe\n").join(""))) == names
}
