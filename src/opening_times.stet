// Decides whether the times that open a file's turns belong to its headers. One line can't say, as
// "Bob: 10:30 suits me" may be all words.

import ./layouts { Layout }
import ./reading { Reading }
import ./rosters { Roster }

const fewest_turns = 4

// Takes the readings in an inferred layout. If enough turns all start with a time, returns a layout
// that has that time, and the readings in it.
pub fn reread(
  lines: [Str],
  layout: Layout,
  readings: [Reading],
  roster: Roster?,
) -> (Layout, List<Reading>)? {
  from lines
  require readings.size == lines.size
  claim if result is some((timed, timed_readings)) {
    timed_readings == reading.read(lines, timed, roster)
      and timed_readings.size == lines.size
      and every index, line in lines { timed_readings[index].is_sound(line, timed, roster) }
  }

  // Taking the times out of the words costs nobody a turn.
  claim if result is some((_, timed_readings)) {
    every index, before in readings {
      if before.speaker() is some(speaker) { timed_readings[index].speaker() == speaker }
    }
  }

  if readings.count(line => line.speaker() is not none) < fewest_turns { return none }
  timed =
    try layout.with_opening_time().first_where(other => fits_every_turn(other, lines, readings))

  // Names are judged afresh in the new layout, and a quote with a time in it is better than a quote
  // that goes to the wrong person.
  timed_readings = reading.read(lines, timed, roster)
  for index, line in readings {
    if line.speaker() is some(speaker) and timed_readings[index].speaker() != speaker {
      return none
    }
  }

  (timed, timed_readings)
}

fn fits_every_turn(layout: Layout, lines: [Str], readings: [Reading]) -> Bool {
  require readings.size == lines.size

  for index, line in lines {
    if readings[index].speaker() is not none and not layout.fits(line) { return false }
  }

  true
}
