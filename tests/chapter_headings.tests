// Interviews with timed chapter headings, which look like a chat that a dialogue was pasted into.

import transcripts { parse }
import ./helpers { doubtful_lines, speakers, write }

const exchange = "Host: Where did you grow up?\nMara: In Leeds.\n"

test "chapter headings aren't the speakers" {
  transcript = parse("Introduction (00:00)\n{exchange}Childhood (05:00)\n{exchange}")
  expect speakers(transcript) == ["Host", "Mara", "Host", "Mara"]
  expect doubtful_lines(transcript) == [1, 4]
}

test "nor do they outweigh the participants, even if they read like messages" {
  text = "[00:00] Introduction: Leeds\n{exchange}[05:00] Childhood: school\n{exchange}"
  expect speakers(parse(text, participants: ["Host", "Mara"])) == ["Host", "Mara", "Host", "Mara"]
}

table Title | written: Str {
  opening   | "Introduction"
  two_words | "Early Years"
  capitals  | "WAR"
  sponsor   | "Sponsor"
}

data Chapter { title: Title, is_long: Bool }

// The layouts of a timed line that holds just a name.
const bare_headers: List<Text> = ["NAME (TIME)", "[TIME] NAME", "NAME [TIME]", "(TIME) NAME"]

fn bare_header(pattern: Str, name: Str, minute: Int) -> Text {
  write(pattern, "{minute % 60}:00", name)
}

test "headings change nobody's turns" (later: [Chapter], has_contents: Bool, has_list: Bool) {
  (pattern, gap) = (each(bare_headers), each("", "\n"))
  chapters = [
    Chapter { title: :opening, is_long: true },
    Chapter { title: :sponsor, is_long: false },
  ] + later
  var contents = "", plain = "", headed = ""
  for index, chapter in chapters {
    heading = bare_header(pattern, chapter.title.written, index)
    talk = exchange.repeat(if chapter.is_long { 3 } else { 2 })
    if has_contents { contents.add(heading) }
    plain.add(talk)
    headed.add("{heading}{gap}{talk}")
  }

  participants: List<Text>? = if has_list { ["Host", "Mara"] } else { none }
  expect speakers(parse(contents + headed, participants)) == speakers(parse(plain, participants))
}

test "a chat in such a layout keeps its turns, whichever message has a dialogue pasted in" {
  (pattern, at, lead) = (each(bare_headers), each(0..3), each("", "read this\n"))
  others = each("hello\n", "And then I said: no\n")
  senders: List<Text> = ["Ann", "Bob", "Cy"]
  var chat = ""
  for index, sender in senders {
    chat.add(bare_header(pattern, sender, index))
    chat.add(if index == at { lead + exchange.repeat(9) } else { others })
  }

  expect speakers(parse(chat)) == senders
}
