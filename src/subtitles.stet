// Decides who each line of a subtitle file names, what its words are, and whether that's in doubt.

import ./census { Census }
import ./cues { Role, CueTimes }
import ./doubts { Reason }
import ./inference
import ./layouts { Layout }
import ./markup { Plain }
import ./names
import ./near_misses { Fit, Matched, NearMisses }
import ./reading
import ./rosters { Roster }
import ./speakers { Speaker }

// A line before any layout is applied. `plain` is empty unless it's among a cue's words.
pub data Source { role: Role, plain: Plain }

// Who is speaking, and to whom, as a header gives it. A turn runs until this changes.
pub data Attribution { speaker: Speaker, recipient: Text? }

// `cue` is none unless the line has a header or words.
pub data CueReading {
  cue: CueTimes? = none,
  attribution: Attribution? = none,
  words: Text = "",
  doubt: Reason? = none,
}

pub CueReading is Matched {
  fn fit(self, _line: Str) -> Fit {
    if @attribution is not none { return :header(is_bare: @words.is_empty()) }
    if @cue is none or @doubt is not none { :ruled_out } else { :misfit }
  }
}

const voice_layout: Layout = Layout("<v NAME>TEXT")

// A layout that's passed with a time or a date says that the text has no cues.
pub fn applies(lines: [Str], passed: Layout?) -> Bool {
  cues.are_subtitles(lines) and not (passed is some(layout) and layout.has_stamp)
}

pub fn prepare(lines: [Str]) -> List<Source> {
  from lines
  claim result.size == lines.size
  claim every index, source in result {
    source.role.is_sound(lines, index)
      and source.plain
        == if source.role.cue is none { Plain {} } else { markup.strip(lines[index]) }
  }

  roles = cues.read(lines)
  List.filled_by(lines.size, index => Source {
    role: roles[index],
    plain: if roles[index].cue is none { Plain {} } else { markup.strip(lines[index]) },
  })
}

pub fn infer(sources: [Source], roster: Roster?) -> Layout? {
  if sources.any(source => source.plain.voice is not none) { return voice_layout }
  inference.infer(texts_of(sources), roster, allows_stamps: false)
}

// The matcher isn't used for this layout, as a tag may have classes, and a name may have a `&gt;`.
fn is_by_voice(layout: Layout) -> Bool { layout.pattern is "<v NAME>TEXT" | "<v NAME> TEXT" }

fn texts_of(sources: [Source]) -> List<Str> { sources.map(source => source.plain.text[..]) }

// Returns true if a reading of the line keeps all of the rules below.
pub spec fn CueReading.is_sound(self, source: Source, layout: Layout, roster: Roster?) -> Bool {
  if source.role.cue is none {
    return @cue is none and @attribution is none and @words.is_empty()
  }

  @keeps_cue(source) and @follows_header(source.plain, layout, roster)
}

// A line is left out of its cue just if it has no header and no words.
spec fn CueReading.keeps_cue(self, source: Source) -> Bool {
  @cue == if @attribution is none and @words.is_empty() { none } else { source.role.cue }
}

// The words are all that follows the line's own header. A header that isn't taken is flagged, and
// so is a voice tag under another layout.
spec fn CueReading.follows_header(self, plain: Plain, layout: Layout, roster: Roster?) -> Bool {
  attribution = @attribution else {
    has_header = plain.voice is not none or (not is_by_voice(layout) and layout.fits(plain.text))
    return @words == plain.text and (@doubt is not none or not has_header)
  }

  if attribution.speaker is :unknown(name) and @doubt != :unknown_name(name) { return false }
  if is_by_voice(layout) {
    return plain.voice is some(voice)
      and speakers.is_speaker_for(attribution.speaker, voice, roster)
      and @words == plain.text
  }

  layout.header(plain.text) is some(header)
    and speakers.is_speaker_for(attribution.speaker, header.name, roster)
    and attribution.recipient == header.recipient
    and @words == plain.text[header.size..]
}

pub fn read(sources: [Source], layout: Layout, roster: Roster?) -> List<CueReading> {
  from sources
  claim result.size == sources.size
  claim every index, source in sources { result[index].is_sound(source, layout, roster) }

  // A stray line is flagged, and so is one on which another voice may start.
  claim every index, source in sources {
    if source.role.is_stray or source.plain.has_other_voice { result[index].doubt is not none }
  }

  texts = texts_of(sources)
  census = if is_by_voice(layout) {
    Census.of_voices(sources.filter_map(source => source.plain.voice))
  } else {
    Census(texts, layout)
  }

  var readings = sources.map(source => read_line(source, layout, census, roster))
  missed = NearMisses(texts, readings, layout, census, roster)
  repeats_names = names_one_speaker_running(readings)

  var latest: CueTimes? = none, is_preamble = true
  for index, source in sources {
    edit line = readings[index]
    opens_cue = line.cue is not none and line.cue != latest
    if opens_cue { latest = line.cue }
    if line.attribution is not none { is_preamble = false }
    if line.doubt is not none { continue }
    line.doubt = doubt_about_words(source, line, opens_cue and (is_preamble or repeats_names))
    if line.cue is not none and line.attribution is none {
      line.doubt = missed.doubt(index, texts[index], layout, roster, line.doubt)
    }
  }

  readings
}

fn read_line(source: Source, layout: Layout, census: Census, roster: Roster?) -> CueReading {
  from source
  claim result.is_sound(source, layout, roster)

  if source.role.cue is none { return CueReading {} }
  text = source.plain.text[..]
  var line = CueReading { cue: source.role.cue, words: text }
  if not is_by_voice(layout) {
    found = reading.read_header(text, layout, census, roster)
    line.doubt = found.doubt
    if found.start is some(:turn(speaker, header)) {
      line.attribution = Attribution { speaker, recipient: header.recipient }
      line.words = text[header.size..]
    } else if line.doubt is none and source.plain.voice is some(voice) {
      line.doubt = :other_layout(names.without_rank(voice))
    }
  } else if source.plain.voice is some(voice) {
    speaker = speakers.identify(voice, roster)
    line.attribution = Attribution { speaker, recipient: none }
    line.doubt = speakers.doubt_about(speaker)
  }

  if line.attribution is none and text.is_empty() { line.cue = none }
  line
}

fn doubt_about_words(source: Source, line: CueReading, should_have_name: Bool) -> Reason? {
  if source.role.is_stray { return :kept_as_text }
  is_unnamed_speaker = line.attribution is none
    and (should_have_name or line.words.starts_with("- ") or line.words.starts_with(">>"))
  if source.plain.has_other_voice or is_unnamed_speaker { :doubtful_speaker } else { none }
}

// Returns true if two cues running name the same speaker. Such a file names whoever it can, so a
// cue with no name may be anyone's.
fn names_one_speaker_running(readings: [CueReading]) -> Bool {
  var latest: CueTimes? = none, in_previous = Set<Speaker>(), in_latest = Set<Speaker>()
  for line in readings {
    if line.cue is not none and line.cue != latest {
      latest = line.cue
      in_previous = replace(edit in_latest, Set())
    }

    attribution = line.attribution else continue
    if in_previous.has(attribution.speaker) { return true }
    in_latest.add(attribution.speaker)
  }

  false
}
