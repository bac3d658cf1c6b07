// Corrects the vote where names are cut short. The Dr of "Dr. Lee: hi" comes back whenever the
// whole name does, so it can outvote it.

import ./blanks
import ./layouts { Layout }
import ./names
import ./voting { Candidate }

// "Acme - Dr. Lee" can be cut once at each kind of mark.
const most_cuts = layouts.marks_within_names.size

// Each rival is compared with every line, so trying them all could take quadratic time.
const most_rivals = 16

// Returns the candidate that has the whole names, which may be this one.
pub fn prefer(candidate: Candidate, ranked: [Candidate], lines: [Str]) -> Candidate {
  var short = candidate
  for _ in 0..most_cuts {
    rivals = ranked.filter(other => may_run_on(short, other))
    short = rivals.first_items(most_rivals).first_where(long => mostly_runs_on(short, long, lines))
      else break
  }

  short
}

fn may_run_on(short: Candidate, long: Candidate) -> Bool {
  long.headers > short.headers / 2
    and (long.has_participant() or not short.has_participant())
    and long.names.any(name => cut_within(name, short.layout, long.layout) is not none)
}

// Returns true if most of the headers of `short` have a name in `long` that comes back, and is the
// same name or runs on from it.
fn mostly_runs_on(short: Candidate, long: Candidate, lines: [Str]) -> Bool {
  var agreeing = 0, starts = Map<Text, Text>()
  for index, line in lines {
    header = long.layout.header(line) else continue
    if not (long.recurring.has(names.without_rank(header.name)) and short.counted(line)) {
      continue
    }

    (start, rest) = cut_within(header.name, short.layout, long.layout) else (header.name, "")
    if short.layout.header(line)?.name != start { continue }

    // What two people open with is their words.
    if may_open_words(rest, long.layout) and starts.get_or_insert(rest, start) != start {
      return false
    }

    // "A. YES" may be a name with a line to itself, but not if another header comes next.
    has_words = header.size < line.size
      or (blanks.first_text(lines[index + 1..]) is some(next) and not short.counted(next))
    if has_words { agreeing += 1 }
  }

  agreeing > short.headers / 2
}

// Cuts a name in `long` where `short` would end it, unless the rest is likelier to be words, as in
// "Ann - the answer: no".
fn cut_within(name: Str, short: Layout, long: Layout) -> (Str, Str)? {
  from name

  (start, rest) = try short.cut_name(name)
  look = names.look(name)
  is_phrase = not names.look(rest).may_be_name() or (rest.has(' ') and not long.is_distinctive())
  if look.is_proper() or (look.may_be_name() and not is_phrase) { (start, rest) } else { none }
}

// Returns true for the Note of "Ann - Note: hi", or the Yeah of "Ann - Yeah. We moved".
fn may_open_words(rest: Str, long: Layout) -> Bool {
  not rest.is_empty() and (long.closes_name_with_period() or not names.look(rest).may_be_name())
}
