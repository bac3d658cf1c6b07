// Decides what each line starts, if anything, and whether that's in doubt.

import ./blanks
import ./census { Census }
import ./layouts { Header, Layout }
import ./names

pub type Start = turn(Text, Header) | preamble

// Why a line is doubtful.
pub type Reason =
  // No layout recurs, so the whole text is a preamble.
  | no_layout
  // It starts a turn, but its name is used once, or is written unlike the others.
  | doubtful_name(name: Text)
  // It fits the layout but starts no turn, as what it names doesn't seem to be a speaker.
  | rejected_name(name: Text)

// A line with no `start` continues the entry above it.
pub data Reading { start: Start? = none, doubt: Reason? = none }

pub fn read(lines: [Str], layout: Layout) -> List<Reading> {
  census = Census(lines, layout)
  lines.map(line => read_line(line, layout, census))
}

// Reads a text that has no layout. Only its first line of text is flagged.
pub fn read_without_layout(lines: [Str]) -> List<Reading> {
  first = lines.find_where(line => not blanks.is_all_blank(line))
  List.filled_by(lines.size, index => Reading {
    doubt: if first == index { :no_layout } else { none },
  })
}

fn read_line(line: Str, layout: Layout, census: Census) -> Reading {
  from line

  header = layout.header(line) else return Reading {}
  name = names.without_rank(header.name)
  match census.standing(name) {
    :regular => Reading { start: :turn(name, header) }
    :doubtful => Reading { start: :turn(name, header), doubt: :doubtful_name(name) }
    :rejected => Reading { doubt: :rejected_name(name) }
  }
}
