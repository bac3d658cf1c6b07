// Recognizes lines that an app or a transcriber wrote, and not a speaker.

must only panic explicitly

import ./layouts { Header, Layout }
import ./names
import ./typography
import ./vocabulary

const arrivals_and_departures: List<Text> = [
  " has joined", " has left", " has quit", " joined", " left",
]

const places: List<Text> = ["meeting", "call", "chat", "channel", "group", "room", "conversation"]

// Returns true for "*** ann has quit" or "-----".
pub fn is_ornamented(text: Str, layout: Layout) -> Bool {
  if not typography.starts_with_marker(text) { return false }

  // IRC writes an action as "* ann waves". Elsewhere, a short marker is a bullet or a dash.
  (text.starts_with("* ") and layout.is_irc) or text.cut(' ').0.size >= 3
}

// Returns true if WhatsApp on an iPhone wrote this under someone's name. It puts a left-to-right
// mark before such a text, and if that stands for an attachment, before the whole line too.
pub fn is_marked_by_app(line: Str, header: Header) -> Bool {
  header.stamp?.form == :date_and_time
    and line.first_bytes(header.size).ends_with(": \u{200e}")
    and line.trim_prefix("\u{feff}").starts_with("[")
}

// Returns true for "Ann joined the meeting" or "Ann has left", but not for "Ann left."
pub fn is_arrival_or_departure(text: Str) -> Bool {
  for verb in arrivals_and_departures {
    (name, rest) = text.trim_suffix(".").cut_text(verb)
    place = rest else continue
    is_complete = if place.is_empty() {
      verb.starts_with(" has")
    } else {
      places.any(word => place == " the {word}")
    }

    return is_complete
      and names.look(name).is_proper()
      and not vocabulary.function_words.has(name.lower_ascii())
  }

  false
}

// Returns true if a line that has a time but no speaker reads like a notice. Speech may too, as in
// "and then my father left".
pub fn is_announcement(text: Str) -> Bool {
  typography.starts_with_marker(text)
    or text.words().any(word => vocabulary.event_words.has(word.trim_suffix(".")))
}
