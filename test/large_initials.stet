// Looks up initials in a long list, and in names that would make a careless lookup take quadratic
// time.

import transcripts { Layout }

fn check(
  label: Str,
  text: Str,
  participants: List<Text>,
  named_count: Int,
  layout: Layout? = none,
) {
  start = Clock.monotonic()
  transcript = transcripts.parse(text, participants, layout)
  named = transcript.turns().count(turn => turn.speaker is :named(_))
  elapsed = Clock.monotonic() - start
  Console.print("{label}: {text.size} bytes, {named} named turns in {elapsed}")

  if named != named_count { panic("{label}: expected {named_count} named turns") }
  if transcript.entries.map(entry => entry.source).join("") != text {
    panic("{label}: the text changed")
  }

  if elapsed > 60s { panic("{label}: too slow") }
}

// Writes a number in four capitals, with `ending` after each.
fn letters(n: Int, ending: Str) -> Text {
  [1, 26, 676, 17_576].map(unit => "{Char(u8(Int('A') + n / unit % 26))}{ending}").join("")
}

fn main() {
  everyone = List.filled_by(100_000, n => letters(n, "ee "))
  chat = List.filled_by(200_000, n => "[9:41] {letters(n / 2, ".".repeat(n % 2))}: message {n}\n")
  check("long list", chat.join(""), everyone, 200_000)

  for filler in ["Q", "Q.", " Q", "-", "\u{301}\u{323}", "\u{1f1ec}", "\u{200d}"] {
    long = "M{filler.repeat(300_000)}"
    participants: List<Text> = ["Jane Porter", "{long} Zola"]
    check(
      "in a name {filler.percent_encode()}",
      "JP: a\n{long}: b",
      participants,
      1,
      Layout("NAME: TEXT"),
    )
  }
}
