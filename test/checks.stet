// The check that the scripts for large texts share. It has no main, so it isn't a script itself.

import transcripts { Layout }

// Parses a text, and panics if that loses any of it, takes over a minute, or gives other counts
// than those that are passed.
pub fn check(
  label: Str,
  text: Str,
  participants: List<Text>? = none,
  layout: Layout? = none,
  turns: Int? = none,
  named_turns: Int? = none,
  doubts: Int? = none,
) {
  start = Clock.monotonic()
  transcript = transcripts.parse(text, participants, layout)
  found = transcript.turns()
  parts = found.sum(turn => turn.parts().size)
  elapsed = Clock.monotonic() - start
  Console.print("{label}: {text.size} bytes, {found.size} turns, {parts} parts in {elapsed}")

  check_count(label, "turns", turns, found.size)
  check_count(label, "named turns", named_turns, found.count(turn => turn.speaker is :named(_)))
  check_count(label, "doubts", doubts, transcript.doubts.size)
  if transcript.entries.map(entry => entry.source).join("") != text {
    panic("{label}: the text changed")
  }

  if elapsed > 60s { panic("{label}: too slow") }
}

fn check_count(label: Str, what: Str, wanted: Int?, found: Int) {
  if wanted is some(count) and count != found {
    panic("{label}: expected {count} {what}, and found {found}")
  }
}
