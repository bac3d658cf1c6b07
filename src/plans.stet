// A plan is a line of a message that starts with a day, or a date with no year, such as
// "Saturday 10:30 - football". It looks like a line that the app dated, but unless most of the
// headers are dated that way too, someone typed it. So it starts no notice, and it only starts a
// turn for someone who's known to speak.

import ./interruptions { Finding }
import ./layouts { Layout }
import ./names
import ./reading { Reading }
import ./rosters { Roster }
import ./stamps

// Returns true if most of the turns have a day, or a date with no year. Such a file has no plans.
pub fn most_lack_years(readings: [Reading]) -> Bool {
  readings.count(is_yearless_turn) > readings.count(is_turn) / 2
}

fn is_turn(line: Reading) -> Bool { line.is_turn() }

fn is_yearless_turn(line: Reading) -> Bool {
  line.start is some(:turn(_, header)) and header.stamp is some(stamp) and stamp.lacks_year()
}

// Takes back the turns that plans start, unless they're a participant's, or those of someone who
// has a header that's no plan.
pub fn reject_turns(edit readings: List<Reading>, lines: [Str], layout: Layout, roster: Roster?) {
  require readings.size == lines.size
  proved require every index, line in lines { readings[index].is_sound(line, layout, roster) }
  claim readings.size == lines.size
  claim every index, line in lines { readings[index].is_sound(line, layout, roster) }
  claim every index, after in readings { after == (old readings)[index] or after.start is none }

  // Where the name comes first, Wednesday may speak like anyone else.
  if not layout.has_leading_stamp() { return }

  var plans = Set<Size>()
  for index, line in lines {
    if readings[index] != Reading {} and stamps.starts_without_year(line) { plans.add(index) }
  }

  if plans.is_empty() { return }
  others = reading.speaker_keys(readings, left_out: plans)
  for index, line in lines {
    if not plans.has(index) { continue }
    header = layout.header(line) else continue
    name = names.without_rank(header.name)
    is_known = rosters.is_listed(header.name, roster) or others.has(names.key(name))
    if not (is_known and readings[index].is_turn()) {
      readings[index] = Reading { doubt: :rejected_name(name) }
    }
  }
}

// Returns true if the line was found to be a notice, but is a plan, and so has to be kept as text.
pub fn passes_for_notice(line: Str, found: Finding) -> Bool {
  found.interruption is some(:notice(_, _)) and stamps.starts_without_year(line)
}

// Returns true unless the line starts with a day, or a date with no year, and is read as a notice.
pub spec fn is_kept(line: Str, as_read: Reading) -> Bool {
  not (as_read.start is some(:interruption(:notice(_, _))) and stamps.starts_without_year(line))
}

// While the turns stay the same, so do the counts that `most_lack_years` compares.
pub proof fn same_counts(before: [Reading], after: [Reading]) {
  require before.size == after.size
  require every at, line in before { reading.keeps_turn_and_doubt(line, after[at]) }
  claim before.count(is_turn) == after.count(is_turn)
  claim before.count(is_yearless_turn) == after.count(is_yearless_turn)

  if before.size > 0 {
    same_counts(before[..before.size - 1], after[..after.size - 1])
  }
}
