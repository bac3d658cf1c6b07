// Decides what each line starts, if anything, and whether that's in doubt.

import ./blanks
import ./layouts { Header, Layout }
import ./names

pub type Start = turn(Text, Header) | preamble

// Why a line is doubtful.
pub type Reason =
  | no_layout  // No layout recurs, so the whole text is a preamble.
  // It fits the layout, but what it names doesn't seem to be a speaker.
  | rejected_name(name: Text)

// A line with no `start` continues the entry above it.
pub data Reading { start: Start? = none, doubt: Reason? = none }

pub fn read(lines: [Str], layout: Layout) -> List<Reading> {
  lines.map(line => read_line(line, layout))
}

// Reads a text that has no layout. Only its first line of text is flagged.
pub fn read_without_layout(lines: [Str]) -> List<Reading> {
  first = lines.find_where(line => not blanks.is_all_blank(line))
  List.filled_by(lines.size, index => Reading {
    doubt: if first == index { :no_layout } else { none },
  })
}

fn read_line(line: Str, layout: Layout) -> Reading {
  header = layout.header(line) else return Reading {}
  if not names.look(header.name).may_be_name() {
    return Reading { doubt: :rejected_name(header.name) }
  }

  Reading { start: :turn(header.name, header) }
}
