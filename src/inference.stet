// Chooses a file's layout. The lines vote, and four corrections then deal with the ways in which a
// wrong layout can win.

import ./layouts { Layout }
import ./pasted_dialogues
import ./rosters { Roster }
import ./timed_speech
import ./voting
import ./whole_names
import ./zone_speakers

// Returns none if no layout has enough evidence.
pub fn infer(lines: [Str], roster: Roster? = none, allows_stamps: Bool = true) -> Layout? {
  var ranked = voting.rank(lines, roster, allows_stamps)
  zone_speakers.rule_out(edit ranked, lines, roster)
  timed_speech.rule_out(edit ranked, lines)
  best = whole_names.prefer(try ranked.first(), ranked, lines)
  pasted_dialogues.chat_around(best, ranked, lines) else best.layout
}
