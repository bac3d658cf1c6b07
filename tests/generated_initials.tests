// Writes conversations with initials, and expects them to read as they do with full names.

import transcripts { Speaker, parse }
import ./app_helpers { App, Opening, Sequel }
import ./helpers { rejoined }

table Signature | written: Str | meant: Str {
  full          | "Mara Quinn" | "Mara Quinn"
  bare          | "MQ"         | "Mara Quinn"
  dotted        | "M.Q."       | "Mara Quinn"
  longer        | "AMC"        | "Anne-Marie Cole"
  longer_dotted | "A.M.C."     | "Anne-Marie Cole"
  accented      | "É.Z."       | "Émile Zola"
  label         | "PS"         | "Paul Smith"
}

data Signed { signature: Signature, opening: Opening, sequel: Sequel? }

fn expect_same_as_full_names(app: App, messages: [Signed]) {
  var short = "", full = ""
  for signed in messages {
    words = "{signed.opening.words}{signed.sequel?.words else ""}"
    short.add(app.message(signed.signature.written, words) + "\n")
    full.add(app.message(signed.signature.meant, words) + "\n")
  }

  everyone: List<Text> = Signature.all.map(signature => "{signature.meant}")
  (found, wanted) = (parse(short, everyone), parse(full, everyone))
  expect found.layout == wanted.layout and found.doubts == wanted.doubts
  expect found.turns() == wanted.turns()
  expect found.turns().map(turn => turn.speaker)
    == messages.map(signed => Speaker.named(signed.signature.meant))
  expect rejoined(found) == short
}

test "initials are read as the full names would be" (app: App, first: Signature, later: [Signed]) {
  expect_same_as_full_names(
    app,
    [Signed { signature: first, opening: :plain, sequel: none }] + later,
  )
}

test "one use of initials is enough, in every app" {
  signed = Signed { signature: each(Signature.all), opening: :plain, sequel: none }
  expect_same_as_full_names(each(App.all), [signed])
}
