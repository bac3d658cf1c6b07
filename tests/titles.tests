// Names that have a period or a dash in them, where a shorter name could end.

import transcripts { Doubt, parse }
import ./helpers { outline, speakers }

test "one remark doesn't cut every name down to its title" {
  transcript = parse("""
    [00:01] Dr. Lee: Any pain?
    [00:04] Mr. Ray: A little.
    [00:07] Dr. Lee: Where?
    [00:09] Mr. Ray: Here.
    [00:12] Dr. Cole: Let me see.
    """)

  expect transcript.layout?.pattern == "[TIME] NAME: TEXT" and transcript.doubts.is_empty()
  expect speakers(transcript) == ["Dr. Lee", "Mr. Ray", "Dr. Lee", "Mr. Ray", "Dr. Cole"]
  expect transcript.turns()[0].text == "Any pain?"
}

test "nor to an initial or a firm" {
  (a, b, c) = each(("J. Porter", "M. Quinn", "J. Quinn"), ("Acme - Ann", "Acme - Bob", "Acme - Cy"))
  (link, pattern, line_number) = each((": ", "NAME: TEXT", 5), ("  0:01\n", "NAME TIME", 9))
  turns = [(a, "Where?"), (b, "Leeds."), (a, "When?"), (b, "In 1968."), (c, "Tea?")]
  transcript = parse(turns.map(((name, words)) => "{name}{link}{words}\n").join(""))

  expect transcript.layout?.pattern == pattern and speakers(transcript) == [a, b, a, b, c]
  expect transcript.doubts == [Doubt { line_number, reason: :doubtful_name(c) }]
}

test "words that come back in a few headers are no part of a name" {
  transcript =
    parse("Q. Where?\nA. Leeds.\nQ. Exhibit 1: seen it?\nA. No.\nQ. Exhibit 1: sure?\nA. Yes.")
  expect speakers(transcript) == ["Q", "A", "Q", "A", "Q", "A"] and transcript.doubts.is_empty()
  expect outline(transcript)[2] == "Q> Exhibit 1: seen it?"
}
