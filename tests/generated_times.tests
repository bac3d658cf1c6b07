// Writes times in every form that a header may have, and expects each back whole.

import transcripts { Layout, parse }
import ./helpers { outline, write }
import ./time_helpers { Time }

table Style | template: Str        | pattern: Str         | has_spans: Bool {
  square    | "[TIME] NAME: TEXT"  | "[TIME] NAME: TEXT"  | true
  round     | "(TIME) NAME - TEXT" | "(TIME) NAME - TEXT" | true
  irc       | "[TIME] <NAME> TEXT" | "[TIME] <NAME> TEXT" | true
  above     | "[TIME] NAME\nTEXT"  | "[TIME] NAME"        | true
  after     | "NAME (TIME): TEXT"  | "NAME (TIME): TEXT"  | true
  colon     | "NAME: [TIME] TEXT"  | "NAME: [TIME] TEXT"  | true
  together  | "[NAME TIME] TEXT"   | "[NAME TIME] TEXT"   | true
  apart     | "[NAME] [TIME] TEXT" | "[NAME] [TIME] TEXT" | true
  bare      | "TIME NAME: TEXT"    | "TIME NAME: TEXT"    | false
  tabs      | "TIME\tNAME\tTEXT"   | "TIME NAME\tTEXT"    | false
  otter     | "NAME  TIME\nTEXT"   | "NAME TIME"          | false
  dashed    | "NAME TIME - TEXT"   | "NAME TIME - TEXT"   | false
  outside   | "[NAME] TIME - TEXT" | "[NAME] TIME - TEXT" | false
}

test "a header's time is given whole, and is no part of the name or the words" (
  first: Time,
  second: Time,
) {
  style = each(Style.all)
  var text = "", expected = List<Text>()
  for (name, time, words) in [("Ann", first, "10:30 suits me"), ("Speaker 2", second, "Fine.")] {
    written = if style.has_spans { time.in_brackets() } else { time.start.text() }
    text.add(write(style.template, written, name, words))
    expected.push("{name} @ {written}> {words}")
  }

  transcript = parse(text.repeat(2))
  expect outline(transcript) == expected + expected and transcript.doubts.is_empty()
  expect parse(text.repeat(2), layout: Layout(style.pattern)) == transcript
}
