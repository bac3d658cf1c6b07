import transcripts { Cue, Layout, Speaker, parse }
import ./helpers { doubts, outline, rejoined, speakers, turn_lines }

const pair: List<Text> = ["Jane Porter", "Mara Quinn"]

const history = """
  Jane Porter: Where did you grow up?
  Mara Quinn: In Leeds.
  JP: And then?
  MQ: We moved.
  Ask JP, she knows.
  """

test "an oral history gives each name once, and then initials" {
  transcript = parse(history, pair)
  expect transcript.layout?.pattern == "NAME: TEXT" and transcript.doubts.is_empty()
  expect outline(transcript) == [
    "Jane Porter> Where did you grow up?",
    "Mara Quinn> In Leeds.",
    "Jane Porter> And then?",
    "Mara Quinn> We moved.\nAsk JP, she knows.",
  ]

  expect turn_lines(transcript) == [1, 2, 3, 4]
  expect rejoined(transcript) == history
  expect parse(history, pair, Layout("NAME: TEXT")) == transcript
}

test "without a list, initials are a name like any other" {
  transcript = parse(history)
  expect speakers(transcript) == ["Jane Porter", "Mara Quinn", "JP", "MQ"]
  expect doubts(transcript) == [
    (1, :doubtful_name("Jane Porter")),
    (2, :doubtful_name("Mara Quinn")),
    (3, :doubtful_name("JP")),
    (4, :doubtful_name("MQ")),
  ]
}

test "initials may have periods, and a stranger's are unknown" {
  text = "[00:04] J.P.: Ready?\n[00:07] M.Q.: Yes.\n[00:09] TW: Tape's on.\n[00:12] JP: Good."
  transcript = parse(text, pair)
  expect transcript.layout?.pattern == "[TIME] NAME: TEXT"
  expect outline(transcript) == [
    "Jane Porter @ 00:04> Ready?",
    "Mara Quinn @ 00:07> Yes.",
    "TW (unknown) @ 00:09> Tape's on.",
    "Jane Porter @ 00:12> Good.",
  ]

  expect doubts(transcript) == [(3, :unknown_name("TW"))]
}

test "one header with initials is enough for a layout" {
  transcript = parse("MQ: We moved.", pair)
  expect transcript.layout?.pattern == "NAME: TEXT" and transcript.doubts.is_empty()
  expect outline(transcript) == ["Mara Quinn> We moved."]
}

test "initials have a letter for every word" {
  transcript = parse("AMC: One.\nMDS: Two.\nÉZ: Three.\nAC: Four.\nS2: Five.", [
    "Anne-Marie Cole", "Maria de Souza", "Émile Zola", "Speaker 2",
  ])
  expect speakers(transcript)
    == ["Anne-Marie Cole", "Maria de Souza", "Émile Zola", "AC (unknown)", "S2 (unknown)"]
  expect doubts(transcript) == [(4, :unknown_name("AC")), (5, :unknown_name("S2"))]
}

test "small letters aren't initials, and a name of one word has none" {
  text = "Jane Porter: Why?\nMq: It rained.\nJane Porter: I see.\nM: ok"
  transcript = parse(text, ["Jane Porter", "Mara Quinn", "Mum"])
  expect speakers(transcript) == ["Jane Porter", "Mq (unknown)", "Jane Porter", "M (unknown)"]
  expect doubts(transcript) == [(2, :unknown_name("Mq")), (4, :unknown_name("M"))]
}

test "nor are letters with blanks, or with only some of their periods" {
  name = each("mq", "M.Q", "MQ.", "M Q", "M. Q.", "MQ (host)")
  transcript = parse("[0:04] {name}: a", pair)
  expect speakers(transcript) == ["{name} (unknown)"]
  expect doubts(transcript) == [(1, :unknown_name(name))]
}

test "cues under a name and under its initials are one turn" {
  text = """
    WEBVTT

    00:01.000 --> 00:03.000
    <v Mara Quinn>We moved</v>

    00:03.000 --> 00:05.000
    <v MQ>in 1968.</v>

    00:05.000 --> 00:06.000
    <v JP>Why?</v>
    """

  zoom = text.replace("</v>", "").replace("<v ", "").replace(">W", ": W").replace(">in", ": in")
  transcript = parse(each(text, zoom), pair)
  expect transcript.doubts.is_empty()
  expect outline(transcript) == [
    "preamble> WEBVTT",
    "Mara Quinn @ 00:01.000 --> 00:05.000> We moved in 1968.",
    "Jane Porter @ 00:05.000 --> 00:06.000> Why?",
  ]

  expect turn_lines(transcript) == [3, 9]
  expect transcript.turns()[0].cues == [
    Cue { start: "00:01.000", end: "00:03.000", text: "We moved" },
    Cue { start: "00:03.000", end: "00:05.000", text: "in 1968." },
  ]
}

test "a recipient is given as it's written" {
  transcript = parse("21:41:05 From JP to MQ: hi\n21:41:09 From MQ to JP: hello", pair)
  expect outline(transcript) == ["Jane Porter @ 21:41:05> hi", "Mara Quinn @ 21:41:09> hello"]
  expect transcript.turns().map(turn => turn.recipient else "") == ["MQ", "JP"]
  expect transcript.doubts.is_empty()
}

test "initials that participants share are unknown" {
  (name, others) =
    (each("MQ", "M.Q."), ["Mike Quill", "Mo Qi", "Max Quay"].first_items(each(1..=3)))
  transcript = parse("JP: a\n{name}: b\nMara Quinn: c", pair + others.map(other => "{other}"))
  expect speakers(transcript) == ["Jane Porter", "{name} (unknown)", "Mara Quinn"]
  expect doubts(transcript) == [(2, :unknown_name(name))]
}

test "someone who's listed twice doesn't share their initials" {
  expect speakers(parse("MQ: a", pair + pair)) == ["Mara Quinn"]
}

test "a listed name comes before someone else's initials" {
  name = each("AL", "Al")
  participants: List<Text> = each(["Ann Lee", name], [name, "Ann Lee"])
  expect speakers(parse("AL: a\nA.L.: b", participants)) == [name, "Ann Lee"]
}

test "a name that could mean two participants isn't taken for a third one's initials" {
  expect speakers(parse("AL: a\nAnn Lee: b", ["Al", "al", "Ann Lee"]))
    == ["AL (unknown)", "Ann Lee"]
}

test "initials may have a rank" {
  expect speakers(parse("21:41 <@MQ> a\n21:42 <+J.P.> b", pair)) == ["Mara Quinn", "Jane Porter"]
}

test "initials that don't fit the layout are flagged, as the name would be" {
  transcript = parse("JP: a\nJP: b\nMQ - c", pair)
  expect outline(transcript) == ["Jane Porter> a", "Jane Porter> b\nMQ - c"]
  expect doubts(transcript) == [(3, :other_layout("MQ"))]
}

test "initials that are spelled like a label name their participant" {
  transcript = parse("MQ: a\nPS: b\nNB: c", ["Mara Quinn", "Paul Smith"])
  expect outline(transcript) == ["Mara Quinn> a", "Paul Smith> b\nNB: c"]
  expect doubts(transcript) == [(3, :rejected_name("NB"))]
}

test "a time keeps its PM, whoever has those initials" {
  participants: List<Text> = ["Mara Quinn", "Paul Miller"]
  transcript = parse("0:02 MQ: a\n0:04 PM: b\n0:06 PM MQ: c", participants)
  expect speakers(transcript) == ["Mara Quinn", "Mara Quinn"]
  expect transcript.turns()[1].time == "0:06 PM"
  expect doubts(transcript) == [(2, :other_layout("PM"))]
  expect outline(parse("[0:04] PM: b", participants)) == ["Paul Miller @ 0:04> b"]
}

test "a period that closes the name isn't one of the initials' own" {
  expect outline(parse("JP. Why?\nMQ. We moved.", pair))
    == ["Jane Porter> Why?", "Mara Quinn> We moved."]

  text = "J.P. Why?\nM.Q. We moved."
  expect doubts(parse(text, pair)) == [(1, :unknown_name("J.P")), (2, :unknown_name("M.Q"))]
  expect outline(parse(text, pair, Layout("NAME TEXT")))
    == ["Jane Porter> Why?", "Mara Quinn> We moved."]
}

test "a dialogue isn't taken for a pasted one if its initials are those of the speakers above" {
  (timed, untimed) = each(
    ("Mara Quinn", "Mara Quinn"),
    ("Mara Quinn", "MQ"),
    ("MARA QUINN", "MQ"),
    ("MQ", "Mara Quinn"),
    ("MQ", "M.Q."),
  )
  transcript = parse("{timed} (0:01): a\n".repeat(2) + "{untimed}: b\n".repeat(5), pair)
  expect transcript.layout?.pattern == "NAME: TEXT"
  expect speakers(transcript) == List.filled(5, "Mara Quinn")
}

test "a pasted dialogue with another participant's initials doesn't take over" {
  transcript = parse("Jane Porter (0:01): a\n".repeat(2) + "MQ: b\n".repeat(5), pair)
  expect speakers(transcript) == ["Jane Porter", "Jane Porter"]
}

test "a time keeps its zone before a participant's name, whoever has those initials" {
  link = each(" - ", ": ", " | ")
  lines = ["Mara Quinn: a", "MQ: b", "Cy: c", "Cy joined"].map(rest => "9:41 EST{link}{rest}")
  transcript = parse(lines.join("\n"), ["Mara Quinn", "Eve Sue Taylor"])
  expect outline(transcript).first_items(3)
    == ["Mara Quinn @ 9:41 EST> a", "Mara Quinn @ 9:41 EST> b", "Cy (unknown) @ 9:41 EST> c"]
  expect transcript == parse(lines.join("\n"), ["Mara Quinn"])
}

test "it does so however unlikely that name is" {
  name = each("night nurse", "Page")
  text = "9:41 EST - {name}: a\n9:42 EST - {name}: b\n9:43 EST - Cy joined"
  transcript = parse(text, [name, "Eve Sue Taylor"])
  expect speakers(transcript) == [name, name] and transcript == parse(text, [name])
}

test "initials that are spelled like a zone speak otherwise" {
  participants: List<Text> = ["John Sam Taylor", "Mara Quinn"]
  john = "John Sam Taylor @ 0:04"
  expect outline(parse("0:04 JST: Where?", participants)) == ["{john}> Where?"]
  expect outline(parse("0:04 JST: Leeds: there.", participants)) == ["{john}> Leeds: there."]
  expect outline(parse("0:04 JST - MQ: hi\n0:09 MQ - No.", participants))
    == ["{john}> MQ: hi", "Mara Quinn @ 0:09> No."]
}
