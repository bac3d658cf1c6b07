import transcripts { Layout, Part, Turn, parse }

fn turn_saying(text: Str) -> Turn {
  parse("Ann: {text}", layout: Layout("NAME: TEXT")).turns()[0]
}

test "asides within a turn" {
  aside = each(
    "[laughs]",
    "[the mayor]",
    "[00:12:03]",
    "[...]",
    "[phone\nrings]",
    "(long pause)",
    "(Inaudible 00:12)",
    "<Media omitted>",
  )

  turn = turn_saying("Well {aside} yes")
  expect turn.text == "Well {aside} yes"
  expect turn.parts() == [Part.words("Well "), Part.aside(aside), Part.words(" yes")]
  expect turn.spoken() == "Well yes"
}

test "brackets that are the speaker's own" {
  text = each(
    "it was (I think) May",
    "(I love music)",
    "lunch (12:30)",
    "items[i] = [1, 2]",
    "[a link](url)",
    "a < b > c",
    "[never closed",
    "sad :( or :)",
    "[]",
  )

  expect turn_saying(text).parts() == [Part.words(text)]
}

test "a turn may be nothing but asides" {
  turn = turn_saying("[sighs][nods]")
  expect turn.parts() == [Part.aside("[sighs]"), Part.aside("[nods]")] and turn.spoken() == ""
}
