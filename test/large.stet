// Parses long transcripts, and texts that would make a careless parser take quadratic time.

import transcripts { Layout }
import ./checks { check }

fn chat(messages: Int) -> Text {
  var text = ""
  for n in 0..messages {
    text.add(
      "{n % 28 + 1}/5/21, 9:{(n % 60).zero_pad(2)} PM - Member {n % 500}: message {n} is here\n"
    )
    if n % 5 == 0 { text.add("Item {n}: a second line, at 10:30\n") }
  }

  text
}

fn interview(questions: Int) -> Text {
  var text = ""
  for n in 0..questions {
    text.add("Q: What happened in year {n}?\nA: Well [laughs] it was a long year. We had\n")
    text.add("one rule in year {n}: never stop - and we didn't.\n\n")
  }

  text
}

// The text is read twice, and the label has its names judged once more.
fn timed_interview(questions: Int) -> Text {
  var text = "Duration: 45:12\n"
  for n in 0..questions {
    time = "{n / 60 % 1000}:{(n % 60).zero_pad(2)}"
    text.add("Ann Lee: {time} Am I right about year {n}?\nSpeaker 2: {time} 3/4 of it, yes.\n")
  }

  text
}

// Each line that could be a header has punctuation of its own, and so proposes a new layout.
fn timed_speech(exchanges: Int) -> Text {
  var text = ""
  for n in 0..exchanges {
    link = n.to_radix(2, 20).replace("0", ",").replace("1", "|")
    text.add("[0:00.000 --> 0:04.000] And then?\n[0:04.000 --> 0:08.000]{link} Yeah. We moved.\n")
  }

  text
}

// Each speaker has `run` cues at a time, with `opening` and `closing` around their name.
fn subtitles(cues: Int, run: Int, opening: Str, closing: Str) -> Text {
  var text = "WEBVTT\n\n"
  for n in 0..cues {
    time = "{n / 3600}:{(n / 60 % 60).zero_pad(2)}:{(n % 60).zero_pad(2)}"
    text.add("{n + 1}\n{time}.000 --> {time}.900\n{opening}Member {n / run % 500}{closing}")
    text.add("cue {n} is <i>here</i>,\nwith Q&amp;A\n\n")
  }

  text
}

fn main() {
  check("chat", chat(200_000), turns: 200_000)
  check("long list", chat(200_000), List.filled_by(100_000, n => "MEMBER {n}"), turns: 200_000)
  check("chat with a zone", chat(200_000).replace(" PM", " PM EST"), turns: 200_000)
  check("interview", interview(50_000), turns: 100_000)
  check("timed interview", timed_interview(100_000), turns: 200_000)
  check("timed speech", timed_speech(50_000), turns: 0)
  check("Zoom", subtitles(200_000, 4, "", ": "), turns: 50_000)
  check("Teams", subtitles(200_000, 4, "<v ", ">"), turns: 50_000)
  check("one long turn", subtitles(200_000, 200_000, "<v ", ">"), turns: 1)

  cue = "0:00 --> 0:01\n"
  check("one long cue", cue + "<v Ann>a\n<v Bob>b\n".repeat(100_000), turns: 200_000)
  check("long time", "{cue}0:00.{"1".repeat(300_000)} --> 0:01\n{interview(20_000)}", turns: 40_000)
  for filler in [
    "<",
    "<v ",
    "<v a>",
    " <v>",
    "<i>",
    "&",
    "&#",
    "&#1",
    "1",
    " a:b",
    "\n",
    "\na\n",
    cue,
  ] {
    long = filler.repeat(300_000)
    check("in a cue {filler.percent_encode()}", "{cue}<v Ann>a\nx{long}", turns: 1)
    check(
      "after a timing {filler.percent_encode()}",
      "{cue}<v Ann>a\n0:01 --> 0:02{long}",
      turns: 1,
    )
  }

  check(
    "long divider",
    "--- 5{"\u{200f}".repeat(300_000)}/1/21 ---\n{interview(20_000)}",
    turns: 40_000,
  )

  check("long separator", "9:41{", ".repeat(100_000)}Ann: a\n{"text\n".repeat(100_000)}", turns: 0)

  talk = "Ann: a\nBob: b\nAnn: "
  for filler in [
    " ",
    "\n",
    "[",
    "(a",
    "<",
    ":",
    "1",
    "1:00 ",
    "1:00 EST",
    "(1:00.5 - ",
    "\u{200e}",
    " -",
    "a ",
    "[a]\n",
    "-\n",
  ] {
    long = filler.repeat(300_000)
    check("in a turn {filler.percent_encode()}", "{talk}{long}x", turns: 3)
    check(
      "after a time {filler.percent_encode()}",
      "{timed_interview(2)}Ann Lee: 0:09 {long}x",
      turns: 5,
    )
    check("in a name {filler.percent_encode()}", "{talk}c\nx{long}x: d", turns: 3)

    // A pattern that's passed is tried at each character of a line, even one that never fits.
    for pattern in [
      "NAMETIME;TEXT",
      "NAME TIME;TEXT",
      "NAME (TIME);TEXT",
      "NAME RECIPIENT\t;TEXT",
    ] {
      check(
        "against {pattern} {filler.percent_encode()}",
        "X{long}x",
        layout: Layout(pattern),
        turns: 0,
      )
    }
  }
}
