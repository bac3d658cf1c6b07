// Decides who each line of a subtitle file names, what its words are, and whether that's in doubt.

import ./census { Census }
import ./cues { Role, Timing }
import ./doubts { Reason }
import ./inference
import ./layouts { Layout }
import ./markup { Plain }
import ./near_misses
import ./reading { Speaker }
import ./rosters { Roster }

// A line before any layout is applied. `plain` is empty unless it's among a cue's words.
pub data Source { role: Role, plain: Plain }

// What a header gives. A turn runs until this changes.
pub data Heading { speaker: Speaker, recipient: Text? }

// `cue` is none unless the line has a header or words.
pub data Line { cue: Timing?, heading: Heading?, words: Text, doubt: Reason? }

pub fn prepare(lines: [Str]) -> List<Source> {
  from lines

  roles = cues.read(lines)
  List.filled_by(lines.size, index => Source {
    role: roles[index],
    plain: if roles[index].cue is none { Plain {} } else { markup.strip(lines[index]) },
  })
}

pub fn infer(sources: [Source], roster: Roster?) -> Layout? {
  inference.infer(texts_of(sources), roster, allows_stamps: false)
}

fn texts_of(sources: [Source]) -> List<Str> { sources.map(source => source.plain.text[..]) }

pub fn read(sources: [Source], layout: Layout, roster: Roster?) -> List<Line> {
  from sources

  census = Census(texts_of(sources), layout)
  var lines = sources.map(source => read_line(source, layout, census, roster))
  missed = near_misses.find(unread(sources, lines), layout, census, roster, is_dated: false)
  for index, source in sources {
    near_miss = missed.get(index).map(name => Reason.other_layout(name))
    stray: Reason? = if source.role.is_stray { :kept_as_text } else { none }
    if lines[index].doubt is none { lines[index].doubt = near_miss else stray }
  }

  lines
}

fn read_line(source: Source, layout: Layout, census: Census, roster: Roster?) -> Line {
  from source

  text = source.plain.text[..]
  found = reading.read_header(text, layout, census, roster)
  some(:turn(speaker, header)) = found.start else {
    cue = if text.is_empty() { none } else { source.role.cue }
    return Line { cue, heading: none, words: text, doubt: found.doubt }
  }

  Line {
    cue: source.role.cue,
    heading: Heading { speaker, recipient: header.recipient },
    words: text[header.size..],
    doubt: found.doubt,
  }
}

fn unread(sources: [Source], lines: [Line]) -> List<(Size, Str)> {
  from sources
  require lines.size == sources.size

  var found = List<(Size, Str)>()
  for index, line in lines {
    if line.cue is not none and line.heading is none and line.doubt is none {
      found.push((index, sources[index].plain.text))
    }
  }

  found
}
