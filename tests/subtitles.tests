import transcripts { Cue, Layout, Transcript, Turn, parse }
import ./helpers { doubts, entry_lines, outline, rejoined }

// Parses a text, which has to read the same with CR LF, apart from its sources.
fn parse_subtitles(
  text: Str,
  participants: List<Text>? = none,
  layout: Layout? = none,
) -> Transcript {
  transcript = parse(text, participants, layout)
  other = parse(text.replace("\n", "\r\n"), participants, layout)
  expect transcript.is_subtitles and other.is_subtitles
  expect rejoined(transcript) == text
  expect other.layout == transcript.layout and other.doubts == transcript.doubts
  expect other.turns() == transcript.turns() and entry_lines(other) == entry_lines(transcript)
  transcript
}

fn said(transcript: Transcript) -> List<Text> {
  transcript.turns().map(turn => "{turn.speaker}> {turn.text}")
}

// Writes an SRT file whose nth cue runs from 0:0n to 0:0n.9.
fn srt(cues: [Str]) -> Text {
  var text = ""
  for index, words in cues {
    text.add("{index + 1}\n0:0{index + 1} --> 0:0{index + 1}.9\n{words}\n\n")
  }

  text
}

const zoom = """
  WEBVTT

  1
  00:00:01.000 --> 00:00:04.000
  Ann Lee: When did you move

  2
  00:00:04.000 --> 00:00:06.000
  Ann Lee: to Leeds?

  3
  00:00:06.500 --> 00:00:09.000
  Bob Stone: It was in
  1968

  4
  00:00:09.000 --> 00:00:12.000
  Bob Stone: or so. [laughs]
  """

test "Zoom's cues make whole turns" {
  transcript = parse_subtitles(zoom)
  expect transcript.layout?.pattern == "NAME: TEXT" and transcript.doubts.is_empty()
  expect entry_lines(transcript) == [1, 3, 11]
  expect outline(transcript) == [
    "preamble> WEBVTT",
    "Ann Lee @ 00:00:01.000 --> 00:00:06.000> When did you move to Leeds?",
    "Bob Stone @ 00:00:06.500 --> 00:00:12.000> It was in 1968 or so. [laughs]",
  ]

  bob = transcript.turns()[1]
  expect bob.line_number == 11 and bob.spoken() == "It was in 1968 or so."
  expect bob.cues == [
    Cue { start: "00:00:06.500", end: "00:00:09.000", text: "It was in 1968" },
    Cue { start: "00:00:09.000", end: "00:00:12.000", text: "or so. [laughs]" },
  ]

  expect parse_subtitles(zoom, layout: Layout("NAME: TEXT")) == transcript
}

test "a list flags each header of a stranger" {
  transcript = parse_subtitles(zoom, ["Ann Lee"])
  expect entry_lines(transcript) == [1, 3, 11]
  expect said(transcript) == [
    "Ann Lee> When did you move to Leeds?",
    "Bob Stone (unknown)> It was in 1968 or so. [laughs]",
  ]

  expect doubts(transcript) == [(13, :unknown_name("Bob Stone")), (18, :unknown_name("Bob Stone"))]
}

test "a list joins the spellings of a name into one turn" {
  transcript = parse_subtitles(zoom.replace("Ann Lee: to", "ANN LEE: to"), ["Ann Lee", "Bob Stone"])
  expect transcript.turns() == parse_subtitles(zoom).turns() and transcript.doubts.is_empty()
}

test "subtitles that name nobody are one flagged preamble" {
  transcript =
    parse_subtitles("1\n00:00:01,000 --> 00:00:04,000\nHello there.{each("", "\n\n- Stray.")}")
  expect transcript.layout is none and transcript.entries.map(entry => entry.kind) == [:preamble]
  expect doubts(transcript) == [(1, :no_layout)]
}

test "a cue that's pasted into a chat stays there" {
  ending = each("\n", "\r\n")
  words = ["look at this", "1", "00:00:01,000 --> 00:00:04,000", "Hello."].join(ending)
  transcript = parse("[9:41] Ann: {words}{ending}[9:42] Bob: nice")
  expect not transcript.is_subtitles and said(transcript) == ["Ann> {words}", "Bob> nice"]
  expect transcript.turns().all(turn => turn.cues.is_empty())
}

test "spans in headers aren't subtitles" {
  ending = each("\n", "\r\n")
  transcript =
    parse("[00:00.000 --> 00:04.000] Ann: hi{ending}[00:04.000 --> 00:08.000] Ann: again")
  expect not transcript.is_subtitles and said(transcript) == ["Ann> hi", "Ann> again"]
}

test "nor is a text whose passed layout has a time or a date" {
  (pattern, stamp) = each(("TIME", "9:41"), ("DATE", "1/5/21"), ("DATETIME", "1/5/21 9:41"))
  text = srt(["[{stamp}] Ann: a", "[{stamp}] Ann: <i>b</i>"])
  transcript = parse(text, layout: Layout("[{pattern}] NAME: TEXT"))
  expect not transcript.is_subtitles
  expect said(transcript) == ["Ann> a\n\n2\n0:02 --> 0:02.9", "Ann> <i>b</i>"]
}

test "a layout with a time is never inferred" {
  timed = parse_subtitles(srt(["Ann: 0:01 a", "Bob: 0:02 b", "Ann: 0:03 c", "Bob: 0:04 d"]))
  expect said(timed) == ["Ann> 0:01 a", "Bob> 0:02 b", "Ann> 0:03 c", "Bob> 0:04 d"]
  expect parse_subtitles(srt(["[9:41] Ann: a", "[9:42] Bob: b"])).layout is none
}

test "only the lines of words vote" {
  notes = "NOTE\nCy - a\nDi - b\nCy - c\nDi - d\n\n"
  transcript =
    parse_subtitles("WEBVTT\nKind: captions\nKind: words\n\n{notes}{srt(["Ann: a", "Bob: b"])}")
  expect said(transcript) == ["Ann> a", "Bob> b"]
  expect doubts(transcript) == [(13, :doubtful_name("Ann")), (17, :doubtful_name("Bob"))]
}

test "a header may be inside tags, or have no words" {
  transcript =
    parse_subtitles(srt([" <i>Jos&#233;: a</i>", "José:", "Bob:\n b ", "<i>\n</i>", "Bob:"]))
  expect outline(transcript) == ["José @ 0:01 --> 0:02.9> a", "Bob @ 0:03 --> 0:05.9> b"]
  expect transcript.turns().map(turn => turn.cues.map(cue => cue.text)) == [["a", ""], ["b", ""]]
  expect transcript.doubts.is_empty()
}

test "another recipient starts a turn" {
  text = srt(["Ann to Bob: a", "Ann to Bob: b", "Ann to Cy: c"])
  turns = parse_subtitles(text, layout: Layout("NAME to RECIPIENT: TEXT")).turns()
  expect turns.map(turn => "{turn.recipient else ""}: {turn.text}") == ["Bob: a b", "Cy: c"]
}

test "there are no notices, dividers or separate asides" {
  others = "*** Cy has left\n--- 5 May 2021 ---\n[laughs]"
  transcript = parse_subtitles(srt(["Ann: a\n{others}", "Bob: b", "Ann: c", "Bob: d"]))
  expect transcript.entries.size == 4 and transcript.doubts.is_empty()
  expect transcript.turns()[0].text == "a {others.replace("\n", " ")}"
}

test "a header in another layout is flagged" {
  transcript = parse_subtitles(srt(["Ann: a", "Bob: b", "Ann: c\nBob - d", "Bob: e"]))
  expect said(transcript)[2] == "Ann> c Bob - d"
  expect doubts(transcript) == [(12, :other_layout("Bob"))]
}

test "a stray line may have a header" {
  transcript = parse_subtitles(srt(["Ann: a\n\nBob: b\n\nCy: c"]), ["Ann", "Bob"])
  expect entry_lines(transcript) == [1, 5, 7]
  expect transcript.turns().all(turn => turn.time == "0:01 --> 0:01.9")
  expect doubts(transcript) == [(5, :kept_as_text), (7, :unknown_name("Cy"))]
}

const teams = """
  WEBVTT

  7f3a/12-0
  00:00:03.120 --> 00:00:05.900
  <v Lee, Ann>Thanks for joining,
  both of you.</v>

  7f3a/12-1
  00:00:05.900 --> 00:00:07.000
  <v Lee, Ann>One thing: we record.</v>

  7f3a/15-0
  00:00:06.800 --> 00:00:07.400
  <v Bob>Fine.</v>
  """

test "Teams names its speakers in voice tags" {
  transcript = parse_subtitles(teams)
  expect transcript.layout?.pattern == "<v NAME>TEXT" and transcript.doubts.is_empty()
  expect entry_lines(transcript) == [1, 3, 12] and transcript.turns()[0].cues.size == 2
  expect outline(transcript) == [
    "preamble> WEBVTT",
    "Lee, Ann @ 00:00:03.120 --> 00:00:07.000> Thanks for joining, both of you. One thing: we record.",
    "Bob @ 00:00:06.800 --> 00:00:07.400> Fine.",
  ]

  expect parse_subtitles(teams, layout: Layout("<v NAME>TEXT")) == transcript
  expect parse_subtitles(teams, layout: Layout("<v NAME> TEXT")).entries == transcript.entries
}

test "a voice is looked up in the list" {
  transcript = parse_subtitles(teams, ["LEE, ANN"])
  expect transcript.turns().map(turn => turn.speaker) == [:named("LEE, ANN"), :unknown("Bob")]
  expect doubts(transcript) == [(14, :unknown_name("Bob"))]
}

test "an empty list makes every voice unknown" {
  text = "WEBVTT\n\n00:01.000 --> 00:02.000\n<v Ann>Ready?\n\n00:02.000 --> 00:03.000\n<v Ann>Good."
  transcript = parse_subtitles(text, [])
  expect entry_lines(transcript) == [1, 3] and transcript.turns()[0].cues.size == 2
  expect outline(transcript)
    == ["preamble> WEBVTT", "Ann (unknown) @ 00:01.000 --> 00:03.000> Ready? Good."]
  expect doubts(transcript) == [(4, :unknown_name("Ann")), (7, :unknown_name("Ann"))]
}

test "a voice speaks whatever its name looks like" {
  name = each("Note", "and then he said", "- Ann", "12", "Ann left", "a: b")
  transcript = parse_subtitles(srt(["<v Bob>a", "<v {name}>May 5, 2021, 9:41"]))
  expect said(transcript) == ["Bob> a", "{name}> May 5, 2021, 9:41"]
    and transcript.doubts.is_empty()
}

test "a layout that's passed comes before voice tags" {
  text = srt(["<v Room>Ann: a", "<v Room>Bob: b", "<v Cy>c", "Ann: d", "Bob: e"])
  transcript = parse_subtitles(text, layout: Layout("NAME: TEXT"))
  expect said(transcript) == ["Ann> a", "Bob> b c", "Ann> d", "Bob> e"]
  expect doubts(transcript) == [(11, :other_layout("Cy"))]
}

test "a name before a colon is flagged among voice tags" {
  transcript = parse_subtitles(srt(["<v ann>a", "<v Bob>b\nann: c\nCy: d\nNote: e"]))
  expect said(transcript) == ["ann> a", "Bob> b ann: c Cy: d Note: e"]
  expect doubts(transcript) == [(8, :other_layout("ann")), (9, :other_layout("Cy"))]
}

test "markup, notes, a stray line and an empty cue" {
  transcript = parse_subtitles("""
    WEBVTT
    Kind: captions

    NOTE checked twice

    00:01.000 --> 00:03.000 align:start
    <v.loud Jos&#233;>Q&amp;A is <i>now</i>, if a &lt; b <laughs></v>

    still me

    NOTE Bob: is this right?

    00:03.000 --> 00:04.000

    00:04.000 --> 00:05.000
    <v Bob>Write <00:04.500>&amp;lt; there.</v>
    """)

  expect entry_lines(transcript) == [1, 6, 15] and transcript.turns()[0].cues.size == 1
  expect outline(transcript)[1..] == [
    "José @ 00:01.000 --> 00:03.000> Q&A is now, if a < b <laughs> still me",
    "Bob @ 00:04.000 --> 00:05.000> Write &lt; there.",
  ]

  expect doubts(transcript) == [(9, :kept_as_text)]
}

test "SRT that names a speaker only at a change" {
  transcript = parse_subtitles("""
    1
    00:00:01,000 --> 00:00:03,000
    ANN: What did the sign say?

    2
    00:00:03,000 --> 00:00:05,000
    BOB: It said
    Note: keep out.

    3
    00:00:05,000 --> 00:00:07,000
    <i>So we left.</i>

    4
    00:00:07,000 --> 00:00:08,000
    ANN: And then?

    5
    00:00:08,000 --> 00:00:09,500
    BOB: Home.
    - Really?
    """)

  expect entry_lines(transcript) == [1, 5, 14, 18]
  expect outline(transcript) == [
    "ANN @ 00:00:01,000 --> 00:00:03,000> What did the sign say?",
    "BOB @ 00:00:03,000 --> 00:00:07,000> It said Note: keep out. So we left.",
    "ANN @ 00:00:07,000 --> 00:00:08,000> And then?",
    "BOB @ 00:00:08,000 --> 00:00:09,500> Home. - Really?",
  ]

  expect doubts(transcript) == [(8, :rejected_name("Note")), (21, :doubtful_speaker)]
}

test "cues with no name, in a file that names whoever it can" {
  transcript = parse_subtitles("""
    WEBVTT

    00:00.000 --> 00:01.000
    Testing.

    00:01.000 --> 00:02.000
    Ann: Ready?

    00:02.000 --> 00:03.000
    Ann: Good.

    00:03.000 --> 00:04.000
    Yeah.

    00:04.000 --> 00:05.000
    Bob: Go on.

    00:05.000 --> 00:06.000
    Bob: Please.
    """)

  expect entry_lines(transcript) == [1, 6, 15] and transcript.turns()[0].cues.size == 3
  expect outline(transcript) == [
    "preamble> WEBVTT\n\n00:00.000 --> 00:01.000\nTesting.",
    "Ann @ 00:01.000 --> 00:04.000> Ready? Good. Yeah.",
    "Bob @ 00:04.000 --> 00:06.000> Go on. Please.",
  ]

  expect doubts(transcript) == [(4, :doubtful_speaker), (13, :doubtful_speaker)]
}

test "two speakers in one cue" {
  transcript = parse_subtitles("""
    WEBVTT

    00:01.000 --> 00:04.000
    <v Ann>Ready?</v>
    <v Bob>Yes.</v>

    00:04.000 --> 00:06.000
    <v Bob>Go on.</v> <v Ann>Right.</v>

    00:06.000 --> 00:08.000
    <v Ann>First question.</v>
    """)

  expect entry_lines(transcript) == [1, 3, 5, 10]
  expect outline(transcript)[1..] == [
    "Ann @ 00:01.000 --> 00:04.000> Ready?",
    "Bob @ 00:01.000 --> 00:06.000> Yes. Go on. Right.",
    "Ann @ 00:06.000 --> 00:08.000> First question.",
  ]

  expect transcript.turns()[1].cues[0] == Cue { start: "00:01.000", end: "00:04.000", text: "Yes." }
  expect doubts(transcript) == [(8, :doubtful_speaker)]
}

test "a mark of a new speaker is seen through markup" {
  words = each(">> b", ">>b", "&gt;&gt; b", "<i>- b</i>", "- Bob: b", "b <v Bob>c")
  transcript = parse_subtitles(srt(["Ann: a\n{words}", "Bob: - c\n-5 it was", "Ann: d", "Bob: e"]))
  expect doubts(transcript) == [(4, :doubtful_speaker)]
}

test "a cue with no name is flagged only if two cues running name one speaker" {
  expect parse_subtitles(srt(["<v Ann>a", "b", "<v Ann>c\n<v Ann>d", "e"])).doubts.is_empty()
  expect doubts(parse_subtitles(srt([
    "<v Ann>a", "<i></i>\nb\nc", "<v Bob>d", "<i></i>", "<v Bob>e",
  ]))) == [(8, :doubtful_speaker)]
}

// This is README.md's example.
fn time_of(quote: Str, turn: Turn) -> Text? {
  (before, after) = turn.text.cut_text(quote)
  if after is none { return none }

  var offset = 0, start: Text? = none
  for cue in turn.cues.filter(cue => not cue.text.is_empty()) {
    offset += cue.text.size + 1
    if start is none and offset > before.size { start = cue.start }
    if offset > before.size + quote.size { return "{try start} --> {cue.end}" }
  }

  none
}

test "finding a quote's time" {
  turn = parse_subtitles(srt(["<v Ann>a b", "<v Ann>", "c d", "e"])).turns()[0]
  expect time_of(each("a", "b", "a b"), turn) == "0:01 --> 0:01.9"
  expect time_of("b c", turn) == "0:01 --> 0:03.9"
  expect time_of("c d e", turn) == "0:03 --> 0:04.9"
  expect time_of("f", turn) is none
}

test "a mark before every name needs its layout passed" {
  mark = each("-", ">>")
  text = srt(["{mark} Ann: a", "{mark} Bob: b"])
  expect said(parse_subtitles(text, layout: Layout("{mark} NAME: TEXT"))) == ["Ann> a", "Bob> b"]
}
