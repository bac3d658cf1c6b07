// Interviews with timed chapter headings, which look like a chat that a dialogue was pasted into.

import transcripts { parse }
import ./helpers { doubtful_lines, speakers }

const exchange = "Host: Where did you grow up?\nMara: In Leeds.\n"

test "chapter headings aren't the speakers" {
  transcript = parse("Introduction (00:00)\n{exchange}Childhood (05:00)\n{exchange}")
  expect speakers(transcript) == ["Host", "Mara", "Host", "Mara"]
  expect doubtful_lines(transcript) == [1, 4]
}

test "nor do they outweigh the participants, even if they read like messages" {
  text = "[00:00] Introduction: Leeds\n{exchange}[05:00] Childhood: school\n{exchange}"
  expect speakers(parse(text, participants: ["Host", "Mara"])) == ["Host", "Mara", "Host", "Mara"]
}
