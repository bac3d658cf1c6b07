// Writes conversations as different apps do, and expects to read them back.

import transcripts { Speaker, parse }
import ./helpers { fill, rejoined }

table Person | display_name: Str {
  ann        | "Ann"
  doctor     | "Dr. Bob van Dyke"
  numbered   | "Speaker 3"
  chinese    | "张三"
  guest      | "Élodie (guest)"
}

// A message's first line, and the further lines that it may have.
table Opening | words: Str {
  plain       | "hello there"
  colon       | "the answer: no"
  time        | "10:30 suits me"
  link        | "https://a.example/?q=1"
  dash        | "well - maybe"
  aside       | "[laughs] yes"
  date        | "5 May 2021"
}

table Sequel | words: Str {
  plain      | "\nand so on"
  paragraph  | "\n\n  indented, after a gap"
  label      | "\nNote: bring a coat"
  story      | "\nAnd then she said: run"
  meeting    | "\nsee you at 10:30"
  aside      | "\n[pause]\nanyway"
  date       | "\nMonday\nor later"
  list       | "\n- eggs: 2"
}

table App   | template: Str                      | time: Str {
  android   | "TIME - NAME: TEXT"                | "12/31/20, 9:41\u{202f}PM"
  iphone    | "[TIME] NAME: TEXT"                | "31.12.20, 21:41:05"
  irc       | "TIME <NAME> TEXT"                 | "21:41"
  weechat   | "TIME\tNAME\tTEXT"                 | "2021-01-05 21:41:05"
  line      | "TIME\tNAME\tTEXT"                 | "21:41"
  pidgin    | "(TIME) NAME: TEXT"                | "09:41:05 PM"
  zoom      | "TIME From NAME to Everyone: TEXT" | "21:41:05"
  telegram  | "NAME, [TIME]\nTEXT\n"             | "05.01.21 21:41"
  discord   | "NAME — TIME\nTEXT"                | "Today at 9:41 PM"
  teams     | "[TIME] NAME\nTEXT"                | "9:41 AM"
  kakao     | "[NAME] [TIME] TEXT"               | "오후 9:41"
  otter     | "NAME  TIME\nTEXT\n"               | "0:03"
  rev       | "NAME (TIME):\nTEXT\n"             | "00:01:02"
  interview | "NAME: TEXT"                       | ""
  markdown  | "**NAME:** TEXT\n"                 | ""
  dashed    | "NAME – TEXT"                      | ""
}

data Message { person: Person, opening: Opening, sequel: Sequel? }

fn Message.words(self) -> Text { "{@opening.words}{@sequel?.words else ""}" }

fn App.message(self, name: Str, words: Str) -> Text { fill(@template, @time, name, words) }

// A layout has to recur in order to be found, so each conversation starts with two greetings.
fn expect_read_back(app: App, later: [Message], has_list: Bool) {
  greetings =
    [Person.ann, Person.doctor].map(person => Message { person, opening: :plain, sequel: none })
  messages = greetings + later
  text =
    messages.map(message => app.message(message.person.display_name, message.words())).join("\n")
  everyone: List<Text> = Person.all.map(person => "{person.display_name}")
  turns = parse(text, participants: if has_list { everyone } else { none }).turns()

  expect turns.map(turn => turn.text) == messages.map(message => message.words())
  expect turns.map(turn => turn.speaker)
    == messages.map(message => Speaker.named(message.person.display_name))
  expect turns.all(turn => (turn.time else "") == app.time)
}

test "a conversation is read back" (app: App, later: [Message], has_list: Bool) {
  expect_read_back(app, later, has_list)
}

test "every kind of message, in every app" {
  var later = List<Message>()
  for opening in Opening.all {
    for sequel in Sequel.all {
      later.push(Message { person: Person.all[later.size % Person.all.size], opening, sequel })
    }
  }

  expect_read_back(each(App.all), later, false)
}

test "a phrase that two messages start with doesn't take over a short chat" {
  later =
    [Person.guest, Person.numbered].map(person => Message { person, opening: :colon, sequel: none })
  expect_read_back(:discord, later, false)
}

// Names that are used once are the weakest evidence, so the words compete with them hardest here.
test "whatever everyone says, in a chat where each speaks once" {
  (app, opening, count) = (each(App.all), each(Opening.all), each(1..=3))
  newcomers = Person.all[2..].first_items(count)
  expect_read_back(app, newcomers.map(person => Message { person, opening, sequel: none }), false)
}

table Signature | written: Str | meant: Str {
  full          | "Mara Quinn" | "Mara Quinn"
  bare          | "MQ"         | "Mara Quinn"
  dotted        | "M.Q."       | "Mara Quinn"
  longer        | "AMC"        | "Anne-Marie Cole"
  longer_dotted | "A.M.C."     | "Anne-Marie Cole"
  accented      | "É.Z."       | "Émile Zola"
  label         | "PS"         | "Paul Smith"
}

data Signed { signature: Signature, opening: Opening, sequel: Sequel? }

fn expect_same_as_full_names(app: App, messages: [Signed]) {
  var short = "", full = ""
  for signed in messages {
    words = "{signed.opening.words}{signed.sequel?.words else ""}"
    short.add(app.message(signed.signature.written, words) + "\n")
    full.add(app.message(signed.signature.meant, words) + "\n")
  }

  everyone: List<Text> = Signature.all.map(signature => "{signature.meant}")
  (found, wanted) = (parse(short, everyone), parse(full, everyone))
  expect found.layout == wanted.layout and found.doubts == wanted.doubts
  expect found.turns() == wanted.turns()
  expect found.turns().map(turn => turn.speaker)
    == messages.map(signed => Speaker.named(signed.signature.meant))
  expect rejoined(found) == short
}

test "initials are read as the full names would be" (app: App, first: Signature, later: [Signed]) {
  expect_same_as_full_names(
    app,
    [Signed { signature: first, opening: :plain, sequel: none }] + later,
  )
}

test "one use of initials is enough, in every app" {
  signed = Signed { signature: each(Signature.all), opening: :plain, sequel: none }
  expect_same_as_full_names(each(App.all), [signed])
}

// What may come before a surname, with a mark that could end a name.
table Prefix | written: Str {
  title      | "Dr. "
  capitals   | "SEN. "
  initial    | "J. "
  initials   | "J. R. "
  firm       | "Acme - "
  office     | "Leeds — "
  both       | "ACME - DR. "
}

type Remarks = List<(Prefix, Opening)> where it.size <= 6

// Two people speak three times or more, and each remark is someone else's only one.
fn expect_whole_names(app: App, first: Prefix, second: Prefix, remarks: Remarks) {
  var messages = List<(Text, Opening)>()
  for _ in 0..3 + remarks.size / 2 {
    messages += [("{first.written}Lee", :plain), ("{second.written}Ray", :plain)]
  }

  for index, (prefix, opening) in remarks {
    messages.insert(2 * index, ("{prefix.written}Cole{"s".repeat(index)}", opening))
  }

  lines = messages.map(((name, opening)) => app.message(name, opening.words))
  expect parse(lines.join("\n")).turns().map(turn => (turn.speaker, turn.text))
    == messages.map(((name, opening)) => (Speaker.named(name), "{opening.words}"))
}

test "names are whole, whatever they start with" (
  app: App,
  first: Prefix,
  second: Prefix,
  remarks: Remarks,
) {
  expect_whole_names(app, first, second, remarks)
}

test "however many share a prefix, in every app" {
  prefix = each(Prefix.all)
  expect_whole_names(each(App.all), prefix, prefix, List.filled(each(0, 1, 6), (prefix, :plain)))
}
