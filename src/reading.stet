// Decides what each line starts, if anything, and whether that's in doubt.

import ./blanks
import ./census { Census }
import ./layouts { Header, Layout }
import ./names
import ./rosters { Roster }

pub type Speaker =
  | named(Text)    // spelled as in the participant list, or as in the header if there's no list
  | unknown(Text)  // a name that the participant list doesn't have

// An unknown speaker is marked even in print, so that it can't pass for a participant.
pub Speaker is Shown {
  fn text(self) -> Text {
    match self {
      :named(name) => name
      :unknown(name) => "{name} (unknown)"
    }
  }
}

pub type Start = turn(Speaker, Header) | preamble

// Why a line is doubtful.
pub type Reason =
  // No layout recurs, so the whole text is a preamble.
  | no_layout
  // It starts a turn, but its name isn't in the participant list.
  | unknown_name(name: Text)
  // It starts a turn, but its name is used once, or is written unlike the others.
  | doubtful_name(name: Text)
  // It fits the layout but starts no turn, as what it names doesn't seem to be a speaker.
  | rejected_name(name: Text)

// A line with no `start` continues the entry above it.
pub data Reading { start: Start? = none, doubt: Reason? = none }

pub fn read(lines: [Str], layout: Layout, roster: Roster?) -> List<Reading> {
  from lines

  census = Census(lines, layout)
  lines.map(line => read_line(line, layout, census, roster))
}

// Reads a text that has no layout. Only its first line of text is flagged.
pub fn read_without_layout(lines: [Str]) -> List<Reading> {
  first = lines.find_where(line => not blanks.is_all_blank(line))
  List.filled_by(lines.size, index => Reading {
    doubt: if first == index { :no_layout } else { none },
  })
}

fn read_line(line: Str, layout: Layout, census: Census, roster: Roster?) -> Reading {
  from line

  header = layout.header(line) else return Reading {}
  if roster is some(list) and list.find(header.name) is some(participant) {
    return Reading { start: :turn(:named(participant), header) }
  }

  name = names.without_rank(header.name)
  standing = census.standing(name)
  if standing == :rejected { return Reading { doubt: :rejected_name(name) } }
  if roster is not none {
    return Reading { start: :turn(:unknown(name), header), doubt: :unknown_name(name) }
  }

  Reading {
    start: :turn(:named(name), header),
    doubt: if standing == :doubtful { :doubtful_name(name) } else { none },
  }
}
