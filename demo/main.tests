import system { FakeEnv, FakeLog, FakeStdin, FakeStdout }

test "it prints each entry under its line number, and then the doubts" {
  var stdout = FakeStdout.new()
  var input = FakeStdin.new("Ann: a\nNote: \u{1b}b\n[pause]\nAnn: c\n")
  code = with Console = edit stdout, Stdin = edit input, Env = FakeEnv.new(), Log = FakeLog.new() {
    main()
  }

  expect code == 0
  expect stdout.out.utf8_lossy().lines() == [
    "layout: NAME: TEXT",
    "   1  Ann: a",
    "      Note: \u{fffd}b",
    "   3  (aside) [pause]",
    "   4  Ann: c",
    "doubt at line 2: \"Note\" wasn't taken for a speaker",
  ]
}
