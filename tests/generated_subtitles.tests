// Writes subtitle files from drawn cues, and works out from those cues what has to be read back.

import transcripts { Cue, Doubt, Layout, Reason, Speaker, Turn, parse }
import ./helpers { rejoined }

// Cy isn't in the list.
table Person | display_name: Str {
  ann        | "Ann"
  bob        | "Bob Stone"
  cy         | "Cy"
}

table Words | written: Str           | meant: Str   | is_marked: Bool | has_voice: Bool {
  nothing   | "<i> </i>"             | ""           | false           | false
  plain     | "so we left"           | "so we left" | false           | false
  number    | "1968 "                | "1968"       | false           | false
  styled    | "<i>a</i> <0:01.5>b"   | "a b"        | false           | false
  escaped   | "&lt;i&gt;&amp;lt;"    | "<i>&lt;"    | false           | false
  aside     | "[laughs]"             | "[laughs]"   | false           | false
  dash      | "- really?"            | "- really?"  | true            | false
  chevrons  | "&gt;&gt; really?"     | ">> really?" | true            | false
  shared    | "yes <v Di>and no</v>" | "yes and no" | false           | true
}

data Line { person: Person?, words: Words }

type Lines = List<Line> where it.size <= 3

// A blank line, and in WebVTT perhaps a note, parts a cue's `strays` from its other lines.
data Drawn { has_label: Bool, lines: Lines, has_note: Bool, strays: Lines }

data Style { is_webvtt: Bool, has_voices: Bool, ending: Ending }

table Ending | mark: Str {
  lf         | "\n"
  cr_lf      | "\r\n"
  cr         | "\r"
}

data Script { lines: List<Text> = [], turns: List<Turn> = [], doubts: List<Doubt> = [] }

fn Line.is_empty(self) -> Bool { @person is none and @words == :nothing }

fn Line.write(self, style: Style) -> Text {
  name = @person?.display_name else return @words.written
  if style.has_voices { "<v {name}>{@words.written}</v>" } else { "{name}: {@words.written}" }
}

fn Person.speaker(self) -> Speaker {
  if self == :cy { :unknown(@display_name) } else { :named(@display_name) }
}

fn repeats_a_name(cues: [Drawn]) -> Bool {
  kept = cues.map(cue => cue.lines + cue.strays).filter(lines => lines.any(l => not l.is_empty()))
  named = kept.map(lines => lines.filter_map(line => line.person))
  for at in 1..named.size {
    if named[at].any(person => named[at - 1].has(person)) { return true }
  }

  false
}

fn spaced(a: Str, b: Str) -> Text { "{a} {b}".trim() }

fn Script.add_cue(edit self, drawn: Drawn, number: Int, style: Style, repeats: Bool) {
  first_line = @lines.size + 1
  (start, end) = ("{number}:00.000", "{number}:30,5")
  if drawn.has_label {
    @lines.push(if style.is_webvtt { "Ann: {number}" } else { "{number}" })
  }

  @lines.push("{start} --> {end} align:start")

  var is_first = true
  for at, line in drawn.lines + drawn.strays {
    if at == drawn.lines.size {
      @lines.push("")
      if drawn.has_note and style.is_webvtt { @lines += ["NOTE", "<v Ann>Ann: no", ""] }
    }

    @lines.push(line.write(style))
    needs_name = is_first and not line.is_empty() and (repeats or @turns.is_empty())
    if doubt_of(line, at >= drawn.lines.size, needs_name) is some(reason) {
      @doubts.push(Doubt { line_number: @lines.size, reason })
    }

    if line.is_empty() { continue }
    line_number = if is_first { first_line } else { @lines.size }
    @add_words(line, line_number, Cue { start, end, text: line.words.meant })
    is_first = false
  }

  @lines.push("")
}

fn doubt_of(line: Line, is_stray: Bool, needs_name: Bool) -> Reason? {
  if line.person == :cy { return :unknown_name("Cy") }
  if is_stray { return :kept_as_text }
  if line.words.has_voice or (line.person is none and (needs_name or line.words.is_marked)) {
    return :doubtful_speaker
  }

  none
}

fn Script.add_words(edit self, line: Line, line_number: Int, take cue: Cue) {
  if line.person is some(person) and @turns.last()?.speaker != person.speaker() {
    speaker = person.speaker()
    @turns.push(Turn { line_number, speaker, recipient: none, time: none, day: none, text: "" })
  }

  if @turns.is_empty() { return }
  edit turn = @turns[@turns.size - 1]
  turn.text = spaced(turn.text, cue.text)
  turn.time = "{turn.cues.first()?.start else cue.start} --> {cue.end}"
  if turn.cues.last()?.start == cue.start {
    edit last = turn.cues[turn.cues.size - 1]
    last.text = spaced(last.text, cue.text)
  } else {
    turn.cues.push(cue)
  }
}

test "drawn cues are read back as turns" (first: Drawn, later: [Drawn], style: Style) {
  cues = [first] + later
  repeats = repeats_a_name(cues)
  var script = Script { lines: if style.is_webvtt { ["WEBVTT", "Kind: captions", ""] } else { [] } }
  for number, cue in cues { script.add_cue(cue, number, style, repeats) }

  text = "\u{feff}" + script.lines.join(style.ending.mark)
  layout = Layout(if style.has_voices { "<v NAME>TEXT" } else { "NAME: TEXT" })
  participants: List<Text> = ["Ann", "Bob Stone"]
  transcript = parse(text, participants, layout)
  expect transcript.is_subtitles
  expect transcript.turns() == script.turns
  expect transcript.doubts == script.doubts
  expect rejoined(transcript) == text

  if script.turns.any(turn => turn.speaker is :named(_)) {
    expect parse(text, participants) == transcript
  }
}

// The rest tries the rules of NOTES.md on jumbled pieces of subtitles. Each # is a word that's
// found nowhere else, and each A or B starts a line with a header and such a word.
const fragments: List<Text> = [
  "\n",
  "\n\n",
  "\n7:01.5 --> 7:02.5\n",
  "\n\n0077\n7:01,5 --> 7:02,5\n",
  "\nA",
  "\nB",
  " # ",
  "\n# ",
  "\nNote: ",
  "\n- ",
  ">>",
  "<i>",
  "</v>",
  "&amp;",
  "&#10;",
  "<",
  ": ",
  "\r",
  "\u{200e}",
  "é",
]

type Fragment = Int where 0 <= it < fragments.size

test "the rules hold for jumbled subtitles" (picks: [Fragment], has_voices: Bool, has_list: Bool) {
  var text = "0:00 --> 0:01\n", words = List<Text>(), owners = Map<Text, Speaker>()
  for at, pick in picks {
    (fragment, word) = (fragments[pick], "w{at}w")
    if fragment is "\nA" | "\nB" {
      name = if fragment == "\nA" { "Ann" } else { "Bob" }
      text.add(if has_voices { "\n<v {name}>{word} " } else { "\n{name}: {word} " })
      owners[word] = :named(name)
    } else {
      text.add(fragment.replace("# ", "{word} "))
    }

    if owners.has(word) or fragment.contains("# ") { words.push(word) }
  }

  layout = Layout(if has_voices { "<v NAME>TEXT" } else { "NAME: TEXT" })
  transcript = parse(text, if has_list { ["Ann", "Bob"] } else { none }, layout)
  expect rejoined(transcript) == text

  // A word that comes before a colon may have been taken for a name.
  var found = List<Text>()
  for entry in transcript.entries {
    own = words.filter(word => entry.source.contains(word))
    found += own
    :turn(turn) = entry.kind else {
      expect entry.kind == :preamble and entry.line_number == 1
      expect not own.any(word => owners.has(word))
      continue
    }

    expect turn.text == turn.cues.map(cue => cue.text).filter(part => part != "").join(" ")
    expect not turn.text.contains("-->") and not turn.text.contains("0077")
    for word in own {
      expect "{turn.speaker} {turn.text}".count(word) == 1
      expect (owners.get(word) else turn.speaker) == turn.speaker
    }
  }

  expect found == words
}
