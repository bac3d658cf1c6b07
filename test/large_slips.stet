// Parses long transcripts with titles, plans and slips, and lines that would make a careless search
// for a slip take quadratic time.

import transcripts { Layout }
import ./checks { check }

const everyone: List<Text>? = ["Ann", "Bob", "+44 20"]

fn main() {
  titled = "[0:01] Acme - Dr. Lee: Any pain?\n[0:04] Acme - Mr. Ray: No.\n".repeat(100_000)
  check("titles", "{titled}[0:09] Acme - Dr. Cole: Hm.", turns: 200_001, doubts: 0)

  // Each pair of lines has punctuation of its own, and so proposes new layouts.
  linked = List.filled_by(20_000, n => {
    link = n.to_radix(2, 20).replace("0", ",").replace("1", "|")
    "[0:04]{link} Dr. Lee: a\n".repeat(2)
  })

  check("many layouts", linked.join(""), turns: 2, doubts: 39_998)

  plans = "1/5/21, 9:41 - Ann: a\nMay 5, 9:00 - tea\n1/5/21, 9:42 - Bob: b\nToday 9:00 - Tea: c\n"
  check("plans", plans.repeat(50_000), turns: 100_000, doubts: 100_000)
  check("slips", "[0:01] Ann: a\n[0:7] Ann: b\n".repeat(100_000), turns: 100_000, doubts: 100_000)
  check(
    "names",
    "Ann  0:01\nHello there.\nBob\nHi.\n".repeat(50_000),
    everyone,
    Layout("NAME TIME"),
    turns: 50_000,
    doubts: 50_000,
  )

  for filler in [
    " ",
    "1",
    "1 ",
    "1: ",
    "- ",
    "+44 ",
    "[",
    "] ",
    "(",
    " (1)",
    ". ",
    "a ",
    "\u{200e}",
  ] {
    long = filler.repeat(100_000)
    for (pattern, line) in [
      ("TIME NAME;TEXT", "?{long}x"),
      ("TIME NAME: TEXT", "?{long}x"),
      ("TIME NAME > RECIPIENT;TEXT", "?{long}x"),
      ("[TIME NAME];TEXT", "[?{long}x"),
      ("NAME TIME;", "x{long}x"),
      ("NAME (TIME);TEXT", "x ({long}x"),
      ("NAME. TEXT", "x{long}x"),
    ] {
      check(
        "against {pattern} {filler.percent_encode()}",
        line,
        everyone,
        Layout(pattern),
        turns: 0,
        doubts: 0,
      )
    }
  }
}
