fn expect_proposed(line: Str, pattern: Str) {
  expect patterns(line).has(pattern)
  expect Layout(pattern).header(line)?.name == "Ann"
}

test "the time comes first" {
  expect_proposed("12/31/20, 9:41 PM - Ann: hi", "DATETIME - NAME: TEXT")
  expect_proposed("[31.12.20, 21:41:05] Ann: hi", "[DATETIME] NAME: TEXT")
  expect_proposed("(21:41:05) Ann: hi", "(TIME) NAME: TEXT")
  expect_proposed("21:41 < Ann> hi", "TIME <NAME> TEXT")
  expect_proposed("21:41\tAnn\thi", "TIME NAME\tTEXT")
  expect_proposed("[2021-01-05] Ann\n", "[DATE] NAME")
  expect_proposed("21:41:05\t From  Ann : hi", "TIME From NAME: TEXT")
  expect_proposed("21:41:05 From Ann to Everyone:", "TIME From NAME to RECIPIENT: TEXT")
}

test "the name comes first" {
  expect_proposed("Ann (00:01:02): hi", "NAME (TIME): TEXT")
  expect_proposed("Ann: [00:01] hi", "NAME: [TIME] TEXT")
  expect_proposed("Ann  0:03\r\n", "NAME TIME")
  expect_proposed("Ann 0:03 - hi", "NAME TIME - TEXT")
  expect_proposed("Ann — Today at 9:41 PM", "NAME — TIME")
  expect_proposed("Ann, [05.01.21 21:41]", "NAME, [TIME] TEXT")
  expect_proposed("[Ann] [9:41 PM] hi", "[NAME] [TIME] TEXT")
  expect_proposed("**Ann** (0:03): hi", "**NAME** (TIME): TEXT")
}

test "a name's own bracket isn't part of the pattern" {
  expect patterns("[Ann (host)] [9:41] hi").has("[NAME] [TIME] TEXT")
  expect patterns("Ann (host) 9:41").has("NAME TIME")
}

test "there's no time" {
  expect_proposed("Ann: hi", "NAME: TEXT")
  expect_proposed("Ann:", "NAME: TEXT")
  expect_proposed("   Ann: hi", " NAME: TEXT")
  expect_proposed("Ann:hi", "NAME:TEXT")
  expect_proposed("Ann\u{ff1a}你好", "NAME\u{ff1a}TEXT")
  expect_proposed("Ann - hi", "NAME - TEXT")
  expect_proposed("**Ann:** hi", "**NAME:** TEXT")
  expect_proposed("<Ann> hi", "<NAME> TEXT")
}

test "a time in the words, or a link, suggests nothing more" {
  expect patterns("Ann: 10:30 suits me") == ["NAME: TEXT"]
  expect patterns(each("https://a.example", " \r\n")).is_empty()
}

type Fragment = Int where 0 <= it < 16

test "every proposed pattern is well formed" (picks: [Fragment]) {
  fragments = [
    "Ann", "9:41", "1/5/21", " ", "\t", ":", "[", "]", "(", ")", "<", ">", "**", "-", "From ",
    "NAME",
  ]

  for pattern in patterns(picks.map(pick => fragments[pick]).join("")) { _ = Layout(pattern) }
}
