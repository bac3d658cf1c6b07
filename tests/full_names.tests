// A participant's name, where the layout asks for capitals or a time.

import transcripts { Doubt, Transcript, parse }

const everyone: List<Text> = ["Jane Porter", "Mara Quinn"]

fn starts(transcript: Transcript) -> List<Int> { transcript.turns().map(turn => turn.line_number) }

fn flagged(line_number: Int, name: Str) -> Doubt {
  Doubt { line_number, reason: :other_layout(name) }
}

test "a full name among initials is flagged" {
  transcript = parse(
    "Jane Porter\nWhere did you grow up?\nJP\nTake your time.\nMara Quinn\nIn Leeds.\n"
      + "JP\nAnd then?\nMQ\nWe moved.",
    everyone,
  )

  expect transcript.layout?.pattern == "NAME" and starts(transcript) == [3, 7, 9]
  expect transcript.doubts == [flagged(1, "Jane Porter"), flagged(5, "Mara Quinn")]
}

test "so is one before a period" {
  transcript = parse("JP. Where?\nMara Quinn. In Leeds.\nJP. And then?\nMQ. We moved.", everyone)
  expect starts(transcript) == [1, 3, 4] and transcript.doubts == [flagged(2, "Mara Quinn")]
}

test "so is one that lacks its time, but not one that starts a sentence" {
  transcript = parse(
    "Jane Porter  0:03\nWhere?\nMara Quinn\nIn Leeds.\nJane Porter  0:09\nMara Quinn came too?\n"
      + "Mara Quinn  0:12\nI did.",
    everyone,
  )

  expect starts(transcript) == [1, 5, 7] and transcript.doubts == [flagged(3, "Mara Quinn")]
}

test "where words follow the headers, a name is words" {
  transcript = parse(
    "1/5/21, 9:41 - Jane Porter: Who's driving?\n1/5/21, 9:42 - Mara Quinn: Guess\nJane Porter",
    everyone,
  )

  expect starts(transcript) == [1, 2] and transcript.doubts.is_empty()
}
