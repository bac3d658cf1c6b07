// Writes conversations as different apps do, and expects to read them back.

import transcripts { Speaker, parse }
import ./app_helpers { App, Opening, Sequel }

table Person | display_name: Str {
  ann        | "Ann"
  doctor     | "Dr. Bob van Dyke"
  numbered   | "Speaker 3"
  chinese    | "张三"
  guest      | "Élodie (guest)"
}

data Message { person: Person, opening: Opening, sequel: Sequel? }

fn Message.words(self) -> Text { "{@opening.words}{@sequel?.words else ""}" }

// A layout has to recur in order to be found, so each conversation starts with two greetings.
fn expect_read_back(app: App, later: [Message], has_list: Bool) {
  greetings =
    [Person.ann, Person.doctor].map(person => Message { person, opening: :plain, sequel: none })
  messages = greetings + later
  text =
    messages.map(message => app.message(message.person.display_name, message.words())).join("\n")
  everyone: List<Text> = Person.all.map(person => "{person.display_name}")
  turns = parse(text, participants: if has_list { everyone } else { none }).turns()

  expect turns.map(turn => turn.text) == messages.map(message => message.words())
  expect turns.map(turn => turn.speaker)
    == messages.map(message => Speaker.named(message.person.display_name))
  expect turns.all(turn => (turn.time else "") == app.time)
}

test "a conversation is read back" (app: App, later: [Message], has_list: Bool) {
  expect_read_back(app, later, has_list)
}

test "every kind of message, in every app" {
  var later = List<Message>()
  for opening in Opening.all {
    for sequel in Sequel.all {
      later.push(Message { person: Person.all[later.size % Person.all.size], opening, sequel })
    }
  }

  expect_read_back(each(App.all), later, false)
}

test "a phrase that two messages start with doesn't take over a short chat" {
  later =
    [Person.guest, Person.numbered].map(person => Message { person, opening: :colon, sequel: none })
  expect_read_back(:discord, later, false)
}

// Names that are used once are the weakest evidence, so the words compete with them hardest here.
test "whatever everyone says, in a chat where each speaks once" {
  (app, opening, count) = (each(App.all), each(Opening.all), each(1..=3))
  newcomers = Person.all[2..].first_items(count)
  expect_read_back(app, newcomers.map(person => Message { person, opening, sequel: none }), false)
}
