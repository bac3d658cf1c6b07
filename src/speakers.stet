// Decides who the name in a header stands for.

import ./doubts { Reason }
import ./names
import ./rosters { Roster }

pub type Speaker =
  | named(Text)    // spelled as in the participant list, or as in the header if there's no list
  | unknown(Text)  // a name that the participant list doesn't have

// An unknown speaker is marked even in print, so that it can't pass for a participant.
pub Speaker is Shown {
  fn text(self) -> Text {
    match self {
      :named(name) => name
      :unknown(name) => "{name} (unknown)"
    }
  }
}

// Returns true if this is the speaker of a header that has the `written` name.
pub spec fn is_speaker_for(speaker: Speaker, written: Str, roster: Roster?) -> Bool {
  opaque

  plain = names.without_rank(written)
  list = roster else return speaker is :named(name) and name == plain
  match speaker {
    :named(name) => rosters.means(written, name, list.listed)
    :unknown(name) => name == plain and not list.knows(written)
  }
}

// Returns the speaker of a header or a voice tag that has the `written` name.
pub fn identify(written: Str, roster: Roster?) -> Speaker {
  claim is_speaker_for(result, written, roster)

  list = roster else return :named(names.without_rank(written))
  participant = list.find(written) else return :unknown(names.without_rank(written))
  :named(participant)
}

// Each header of an unknown speaker is flagged.
pub fn doubt_about(speaker: Speaker) -> Reason? {
  if speaker is :unknown(name) { :unknown_name(name) } else { none }
}
