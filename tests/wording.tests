// What a program's users read, if it shows them a doubt or an error.

import transcripts { Layout, Reason }

fn shown(reason: Reason) -> Text { "{reason}" }

test shown {
  :no_layout           => "no layout of headers was found"
  :unknown_name("Cy")  => "\"Cy\" isn't a participant"
  :doubtful_name("Cy") => "\"Cy\" was taken for a speaker, but may not be one"
  :rejected_name("Cy") => "\"Cy\" wasn't taken for a speaker"
  :other_layout("Cy")  => "this may be a turn of \"Cy\", but it doesn't fit the layout"
  :doubtful_notice     => "this was taken for a notice, but may be someone's words"
  :doubtful_divider    => "this was taken for a day divider, but may be someone's words"
  :kept_as_text        => "this was left in the text above, but may be a notice or a divider"
  :doubtful_speaker    => "these words may be another speaker's"
}

fn refusal(pattern: Str) -> Text {
  _ = Layout(pattern) catch e { return "{e}" }
  "accepted"
}

test refusal {
  "TIME: TEXT"             => "the pattern has no NAME"
  "[DATE TIME] NAME: TEXT" => "TIME is repeated or out of place in the pattern"
}
