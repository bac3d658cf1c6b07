// Why a line is doubtful.
pub type Reason =
  // No layout recurs, so the whole text is a preamble.
  | no_layout
  // It starts a turn, but its name isn't in the participant list.
  | unknown_name(name: Text)
  // It starts a turn, but its name is used once, or is written unlike the others.
  | doubtful_name(name: Text)
  // It fits the layout but starts no turn, as what it names doesn't seem to be a speaker.
  | rejected_name(name: Text)
  // It seems to be this person's header, but doesn't fit the layout, so it starts no turn.
  | other_layout(name: Text)
  // It starts a notice, but may be someone's words.
  | doubtful_notice
  // It's a day divider, but may be the end of the message above.
  | doubtful_divider
  // It looks like a notice or a divider, but more text follows, so it stays in the entry above.
  | kept_as_text
