// Looks up initials in a long list, and in names that would make a careless lookup take quadratic
// time.

import transcripts { Layout }
import ./checks { check }

// Writes a number in four capitals, with `ending` after each.
fn letters(n: Int, ending: Str) -> Text {
  [1, 26, 676, 17_576].map(unit => "{Char(u8(Int('A') + n / unit % 26))}{ending}").join("")
}

fn main() {
  everyone = List.filled_by(100_000, n => letters(n, "ee "))
  chat = List.filled_by(200_000, n => "[9:41] {letters(n / 2, ".".repeat(n % 2))}: message {n}\n")
  check("long list", chat.join(""), everyone, named_turns: 200_000)

  for filler in ["Q", "Q.", " Q", "-", "\u{301}\u{323}", "\u{1f1ec}", "\u{200d}"] {
    long = "M{filler.repeat(300_000)}"
    participants: List<Text> = ["Jane Porter", "{long} Zola"]
    check(
      "in a name {filler.percent_encode()}",
      "JP: a\n{long}: b",
      participants,
      Layout("NAME: TEXT"),
      named_turns: 1,
    )
  }
}
