// Writes conversations as different apps do, and expects to read them back.

import transcripts { Speaker, parse }
import ./helpers { rejoined }

table Person | display_name: Str {
  ann        | "Ann"
  doctor     | "Dr. Bob van Dyke"
  numbered   | "Speaker 3"
  chinese    | "张三"
  guest      | "Élodie (guest)"
}

// A message's first line, and the further lines that it may have.
table Opening | words: Str {
  plain       | "hello there"
  colon       | "the answer: no"
  time        | "10:30 suits me"
  link        | "https://a.example/?q=1"
  dash        | "well - maybe"
  aside       | "[laughs] yes"
  date        | "5 May 2021"
}

table Sequel | words: Str {
  plain      | "\nand so on"
  paragraph  | "\n\n  indented, after a gap"
  label      | "\nNote: bring a coat"
  story      | "\nAnd then she said: run"
  meeting    | "\nsee you at 10:30"
  aside      | "\n[pause]\nanyway"
  date       | "\nMonday\nor later"
  list       | "\n- eggs: 2"
}

// N stands for the name, T for the time and W for the words.
table App   | template: Str             | time: Str {
  android   | "T - N: W"                | "12/31/20, 9:41\u{202f}PM"
  iphone    | "[T] N: W"                | "31.12.20, 21:41:05"
  irc       | "T <N> W"                 | "21:41"
  weechat   | "T\tN\tW"                 | "2021-01-05 21:41:05"
  line      | "T\tN\tW"                 | "21:41"
  pidgin    | "(T) N: W"                | "09:41:05 PM"
  zoom      | "T From N to Everyone: W" | "21:41:05"
  telegram  | "N, [T]\nW\n"             | "05.01.21 21:41"
  discord   | "N — T\nW"                | "Today at 9:41 PM"
  teams     | "[T] N\nW"                | "9:41 AM"
  kakao     | "[N] [T] W"               | "오후 9:41"
  otter     | "N  T\nW\n"               | "0:03"
  rev       | "N (T):\nW\n"             | "00:01:02"
  interview | "N: W"                    | ""
  markdown  | "**N:** W\n"              | ""
  dashed    | "N – W"                   | ""
}

data Message { person: Person, opening: Opening, sequel: Sequel? }

fn Message.words(self) -> Text { "{@opening.words}{@sequel?.words else ""}" }

fn App.write(self, message: Message) -> Text {
  var written = ""
  for c in @template.chars {
    match c {
      'N' => written.add(message.person.display_name)
      'T' => written.add(@time)
      'W' => written.add(message.words())
      else => written.push_char(c)
    }
  }

  written
}

// A layout has to recur in order to be found, so each conversation starts with two greetings.
fn expect_read_back(app: App, later: [Message], has_list: Bool) {
  greetings =
    [Person.ann, Person.doctor].map(person => Message { person, opening: :plain, sequel: none })
  messages = greetings + later
  text = messages.map(message => app.write(message)).join("\n")
  everyone: List<Text> = Person.all.map(person => "{person.display_name}")
  turns = parse(text, participants: if has_list { everyone } else { none }).turns()

  expect turns.map(turn => turn.text) == messages.map(message => message.words())
  expect turns.map(turn => turn.speaker)
    == messages.map(message => Speaker.named(message.person.display_name))
  expect turns.all(turn => (turn.time else "") == app.time)
}

test "a conversation is read back" (app: App, later: [Message], has_list: Bool) {
  expect_read_back(app, later, has_list)
}

test "every kind of message, in every app" {
  var later = List<Message>()
  for opening in Opening.all {
    for sequel in Sequel.all {
      later.push(Message { person: Person.all[later.size % Person.all.size], opening, sequel })
    }
  }

  expect_read_back(each(App.all), later, false)
}

test "a phrase that two messages start with doesn't take over a short chat" {
  later =
    [Person.guest, Person.numbered].map(person => Message { person, opening: :colon, sequel: none })
  expect_read_back(:discord, later, false)
}

// Names that are used once are the weakest evidence, so the words compete with them hardest here.
test "whatever everyone says, in a chat where each speaks once" {
  (app, opening, count) = (each(App.all), each(Opening.all), each(1..=3))
  newcomers = Person.all[2..].first_items(count)
  expect_read_back(app, newcomers.map(person => Message { person, opening, sequel: none }), false)
}

table Signature | written: Str | meant: Str {
  full          | "Mara Quinn" | "Mara Quinn"
  bare          | "MQ"         | "Mara Quinn"
  dotted        | "M.Q."       | "Mara Quinn"
  longer        | "AMC"        | "Anne-Marie Cole"
  longer_dotted | "A.M.C."     | "Anne-Marie Cole"
  accented      | "É.Z."       | "Émile Zola"
  label         | "PS"         | "Paul Smith"
}

data Signed { signature: Signature, opening: Opening, sequel: Sequel? }

fn expect_same_as_full_names(app: App, messages: [Signed]) {
  var short = "", full = ""
  for signed in messages {
    line = app.write(Message { person: :ann, opening: signed.opening, sequel: signed.sequel })
    short.add(line.replace("Ann", signed.signature.written) + "\n")
    full.add(line.replace("Ann", signed.signature.meant) + "\n")
  }

  everyone: List<Text> = Signature.all.map(signature => "{signature.meant}")
  (found, wanted) = (parse(short, everyone), parse(full, everyone))
  expect found.layout == wanted.layout and found.doubts == wanted.doubts
  expect found.turns() == wanted.turns()
  expect found.turns().map(turn => turn.speaker)
    == messages.map(signed => Speaker.named(signed.signature.meant))
  expect rejoined(found) == short
}

test "initials are read as the full names would be" (app: App, first: Signature, later: [Signed]) {
  expect_same_as_full_names(
    app,
    [Signed { signature: first, opening: :plain, sequel: none }] + later,
  )
}

test "one use of initials is enough, in every app" {
  signed = Signed { signature: each(Signature.all), opening: :plain, sequel: none }
  expect_same_as_full_names(each(App.all), [signed])
}

// What may come before a surname, with a mark that could end a name.
table Prefix | written: Str {
  title      | "Dr. "
  capitals   | "SEN. "
  initial    | "J. "
  initials   | "J. R. "
  firm       | "Acme - "
  office     | "Leeds — "
  both       | "ACME - DR. "
}

type Remarks = List<(Prefix, Opening)> where it.size <= 6

// Two people speak three times or more, and each remark is someone else's only one.
fn expect_whole_names(app: App, first: Prefix, second: Prefix, remarks: Remarks) {
  var messages = List<(Text, Opening)>()
  for _ in 0..3 + remarks.size / 2 {
    messages += [("{first.written}Lee", :plain), ("{second.written}Ray", :plain)]
  }

  for index, (prefix, opening) in remarks {
    messages.insert(2 * index, ("{prefix.written}Cole{"s".repeat(index)}", opening))
  }

  lines = messages.map(
    ((name, opening)) => app.write(Message { person: :ann, opening, sequel: none })
      .replace("Ann", name)
  )

  expect parse(lines.join("\n")).turns().map(turn => (turn.speaker, turn.text))
    == messages.map(((name, opening)) => (Speaker.named(name), "{opening.words}"))
}

test "names are whole, whatever they start with" (
  app: App,
  first: Prefix,
  second: Prefix,
  remarks: Remarks,
) {
  expect_whole_names(app, first, second, remarks)
}

test "however many share a prefix, in every app" {
  prefix = each(Prefix.all)
  expect_whole_names(each(App.all), prefix, prefix, List.filled(each(0, 1, 6), (prefix, :plain)))
}
