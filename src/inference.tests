fn inferred(text: Str) -> Text { infer(text.lines())?.pattern else "none" }

test "the layout that recurs wins" {
  expect inferred("Ann: a - b\nBob: c\nAnn: d - e") == "NAME: TEXT"
  expect inferred("Ann - note: a\nBob - b\nAnn - c") == "NAME - TEXT"
  expect inferred("Title: Talk\nDate: 5 May\nAnn  0:03\nhi\nBob  0:09\nho\nAnn  0:12\nso")
    == "NAME TIME"
  expect inferred("Q. Where?\nA. Home. I think.\nQ. When?") == "NAME. TEXT"
  expect inferred("ANN\nHello.\n\nBOB\nWell: hi.\n\nANN\nBye.") == "NAME"
}

test "a tie goes to the layout that explains more, and then to the colon" {
  expect inferred("Ann: [0:01] a\nBob: [0:05] b") == "NAME: [TIME] TEXT"
  expect inferred("J. Lee: a\nB. Ray: b\nJ. Lee: c") == "NAME: TEXT"
}

test "a time that only some headers have is left in their text" {
  expect inferred("Ann: [0:01] a\nBob: [0:05] b\nAnn: [0:09] c\nBob: d") == "NAME: TEXT"
}

test "notices don't vote" {
  joins = "[10:00] *** Joins: bob (host)\n[10:00] -- Mode: +o\n".repeat(9)
  expect inferred("{joins}[10:01] <ann> hi") == "[TIME] <NAME> TEXT"
}

test "asides don't vote, but a name in brackets does" {
  expect inferred("Ann: a\nBob: b\n" + "[door slams]\n".repeat(9)) == "NAME: TEXT"
  expect inferred("[Speaker 1]\na\n[Speaker 2]\nb") == "[NAME] TEXT"
}

test "names in lower case still outvote stray lines" {
  expect inferred("night nurse: a\nold man: b\nLeeds - York\nnight nurse: c\nYork - Hull")
    == "NAME: TEXT"
}

test "a name may be a weekday" {
  expect inferred("Wednesday Addams: a\nBob: b\nWednesday Addams: c") == "NAME: TEXT"
}

test "a dialogue that's pasted into a chat doesn't take it over" {
  pasted = "Q: why\nA: because\n".repeat(50)
  chat = "1/5/21, 9:41 - Ann: read this\n{pasted}1/5/21, 9:42 - Bob: wow"
  expect inferred(chat) == "DATETIME - NAME: TEXT"
}

test "nor does a chat that's quoted in an interview" {
  quoted = "1/5/21, 9:41 - Ann: hi\n1/5/21, 9:42 - Bob: ho\n"
  expect inferred("Q: what did they write\nA: this\n{quoted}Q: why\nA: who knows") == "NAME: TEXT"
}

test "too little evidence" {
  expect inferred(each("", "Some prose.\nMore prose.", "Ann: hi", "Note: a\nNote: b\nPS: c"))
    == "none"
  expect inferred("1/5/21, 9:41 - Ann: hi") == "DATETIME - NAME: TEXT"
}
