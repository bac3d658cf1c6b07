// Why a line is doubtful.
pub type Reason =
  // No layout recurs, so the whole text is a preamble.
  | no_layout
  // It starts a turn, but its name isn't in the participant list.
  | unknown_name(name: Text)
  // It starts a turn, but its name is used once, or is written unlike the others.
  | doubtful_name(name: Text)
  // It fits the layout but starts no turn, as what it names doesn't seem to be a speaker.
  | rejected_name(name: Text)
  // It seems to be this person's header, but doesn't fit the layout, so it starts no turn.
  | other_layout(name: Text)
  // It starts a notice, but may be someone's words.
  | doubtful_notice
  // It's a day divider, but may be the end of the message above.
  | doubtful_divider
  // It looks like a notice or a divider, but more text follows or it isn't dated like the headers,
  // so it stays in the entry above. In subtitles, it's outside any cue.
  | kept_as_text
  // It's in subtitles, and some of its words may be another speaker's.
  | doubtful_speaker

pub Reason is Shown {
  fn text(self) -> Text {
    match self {
      :no_layout => "no layout of headers was found"
      :unknown_name(name) => "\"{name}\" isn't a participant"
      :doubtful_name(name) => "\"{name}\" was taken for a speaker, but may not be one"
      :rejected_name(name) => "\"{name}\" wasn't taken for a speaker"
      :other_layout(name) => "this may be a turn of \"{name}\", but it doesn't fit the layout"
      :doubtful_notice => "this was taken for a notice, but may be someone's words"
      :doubtful_divider => "this was taken for a day divider, but may be someone's words"
      :kept_as_text => "this was left in the text above, but may be a notice or a divider"
      :doubtful_speaker => "these words may be another speaker's"
    }
  }
}
