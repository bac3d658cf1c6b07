// Returns the header's name and time, and the rest of the line.
fn fields(pattern: Str, line: Str) -> (Text, Text, Text)? {
  layout = Layout(pattern)
  header = try layout.header(line)
  (header.name, header.stamp?.text else "", line[header.size..])
}

test "a header's fields" {
  expect fields("NAME: TEXT", "Ann Lee: a: b") == ("Ann Lee", "", "a: b")
  expect fields("NAME: TEXT", "Ann : oui") == ("Ann", "", "oui")
  expect fields("NAME: TEXT", "Ann:\r\n") == ("Ann", "", "")
  expect fields("NAME:TEXT", "张三:你好") == ("张三", "", "你好")
  expect fields("TIME <NAME> TEXT", "21:41 < ann> a > b") == ("ann", "21:41", "a > b")
  expect fields("TIME NAME\tTEXT", "21:41\tAnn Lee\thi") == ("Ann Lee", "21:41", "hi")
  expect fields("NAME TIME", "Speaker 1  0:03\n") == ("Speaker 1", "0:03", "")
  expect fields("NAME (TIME): TEXT", "Ann (host) (0:03): hi") == ("Ann (host)", "0:03", "hi")
  expect fields("[DATE] NAME - TEXT", "[5 May] Ann-Marie - hi") == ("Ann-Marie", "5 May", "hi")
  expect fields("NAME. TEXT", "Q. Where?") == ("Q", "", "Where?")
}

test "a time may be a span anywhere within brackets, and nowhere else" {
  expect fields("NAME (at TIME): TEXT", "Ann (at 0:03-0:05): hi") == ("Ann", "0:03-0:05", "hi")
  expect fields("[TIME - NAME] TEXT", "[0:03 - 0:05 - Ann] hi") == ("Ann", "0:03 - 0:05", "hi")
  expect fields("NAME, TIME): TEXT", "Ann (host, 0:03 - 0:05): hi")?.1 == "0:03 - 0:05"
  expect fields("[TIME] - NAME: TEXT", "[0:03] - 0:05: hi") == ("0:05", "0:03", "hi")
  expect fields("(NAME) TIME - TEXT", "(Ann) 0:03 - 0:05 is") == ("Ann", "0:03", "0:05 is")
}

test "invisible marks are no part of a name" {
  line = "\u{feff}\u{200e}[1/5/21, 9:41] \u{202a}+1 555 0100\u{202c}: hi"
  expect fields("[DATETIME] NAME: TEXT", line) == ("+1 555 0100", "1/5/21, 9:41", "hi")
}

test "a header has the blanks after it, even if the pattern doesn't ask for any" {
  expect Layout(each("NAME:TEXT", "NAME: TEXT")).header_size("Ann: \u{a0}hi") == 7
}

test "a header may name a recipient" {
  layout = Layout("TIME From NAME to RECIPIENT: TEXT")
  header = try layout.header("10:01:02 From Ann Lee to Everyone: go to bed")
  expect header.name == "Ann Lee" and header.recipient == "Everyone" and header.size == 35
}

test "lines that don't fit" {
  expect not Layout("NAME: TEXT")
    .fits(each("", "hi", ": hi", "http://a.example", "at 10:30", "- a: b"))
  expect not Layout("DATETIME - NAME: TEXT").fits(each("10:30 - Lunch: pizza", "Ann: hi"))
  expect not Layout("[TIME] NAME: TEXT").fits(each("[x] Ann: hi", "[1:00] *** Joins: bob"))
  expect not Layout("NAME TIME").fits("Ann 0:03 hi")
  expect not Layout("TIME NAME\tTEXT").fits("21:41\tAnn joined")
  expect not Layout(each("NAME. TEXT", "NAME")).fits("Yes. I did")
}

test "a header is indented only if the pattern is" {
  expect not Layout("NAME: TEXT").fits("  Ann: hi")
  expect Layout(" NAME: TEXT").fits(each("  Ann: hi", "Ann: hi"))
}

test "a tab needs a tab at the start of a pattern too" {
  layout = Layout("\tNAME: TEXT")
  expect layout.fits(each("\tAnn: hi", " \t Ann: hi"))
  expect not layout.fits(each("Ann: hi", "  Ann: hi"))
}

test "a placeholder that's spelled across the end of another is punctuation, yet counts as there" {
  expect Layout("NAME RECIPIENTIME: TEXT").has_stamp and Layout("NAME DATEXT").has_text
  expect fields("NAME DATEXT", "Ann 1/5/21XT") == ("Ann", "1/5/21", "")
}

test "what's asked about a layout's colons and periods" {
  expect Layout(each("NAME: TEXT", "TIME: NAME - TEXT", "NAME to RECIPIENT: TEXT")).has_colon()
  expect not Layout(each("TIME NAME", "NAME\u{ff1a}TEXT")).has_colon()
  expect Layout(each("**NAME:** TEXT", "NAME to RECIPIENT\u{ff1a}TEXT")).has_colon_after_name()
  expect not Layout("TIME: NAME - TEXT").has_colon_after_name()
  expect Layout("[TIME] NAME. TEXT").closes_name_with_period()
  expect not Layout(each("NAME . TEXT", "NAME: TEXT")).closes_name_with_period()
}

test "patterns that are refused" {
  expect Layout(each("", "TIME: TEXT")) fails :no_name
  expect Layout("NAME NAME: TEXT") fails :misplaced("NAME")
  expect Layout("DATE TIME NAME") fails :misplaced("TIME")
  expect Layout(each("TEXT - NAME", "NAMETEXT")) fails :misplaced("TEXT")
  expect Layout(each("RECIPIENT NAME", "NAMERECIPIENT")) fails :misplaced("RECIPIENT")
}
