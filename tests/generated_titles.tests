// Writes conversations whose names start with a title, an initial or a firm, and expects each name
// back whole.

import transcripts { Speaker, parse }
import ./app_helpers { App, Opening }

// What may come before a surname, with a mark that could end a name.
table Prefix | written: Str {
  title      | "Dr. "
  capitals   | "SEN. "
  initial    | "J. "
  initials   | "J. R. "
  firm       | "Acme - "
  office     | "Leeds — "
  both       | "ACME - DR. "
}

type Remarks = List<(Prefix, Opening)> where it.size <= 6

// Two people speak three times or more, and each remark is someone else's only one.
fn expect_whole_names(app: App, first: Prefix, second: Prefix, remarks: Remarks) {
  var messages = List<(Text, Opening)>()
  for _ in 0..3 + remarks.size / 2 {
    messages += [("{first.written}Lee", :plain), ("{second.written}Ray", :plain)]
  }

  for index, (prefix, opening) in remarks {
    messages.insert(2 * index, ("{prefix.written}Cole{"s".repeat(index)}", opening))
  }

  lines = messages.map(((name, opening)) => app.message(name, opening.words))
  expect parse(lines.join("\n")).turns().map(turn => (turn.speaker, turn.text))
    == messages.map(((name, opening)) => (Speaker.named(name), "{opening.words}"))
}

test "names are whole, whatever they start with" (
  app: App,
  first: Prefix,
  second: Prefix,
  remarks: Remarks,
) {
  expect_whole_names(app, first, second, remarks)
}

test "however many share a prefix, in every app" {
  prefix = each(Prefix.all)
  expect_whole_names(each(App.all), prefix, prefix, List.filled(each(0, 1, 6), (prefix, :plain)))
}
