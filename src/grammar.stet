// Says which patterns are well formed, for proofs. None of this is built.

// What the start of a pattern has had. `is_touching` is true straight after a NAME or a RECIPIENT.
pub data Seen {
  name: Bool = false,
  recipient: Bool = false,
  stamp: Bool = false,
  is_touching: Bool = false,
}

pub spec fn is_well_formed(pattern: [u8]) -> Bool { completes(pattern, Seen {}) }

// Returns true if `rest` may be the rest of a pattern.
pub spec fn completes(rest: [u8], seen: Seen) -> Bool {
  if rest.is_empty() { return seen.name }
  if rest.starts_with("NAME") {
    return not seen.name and completes(rest[4..], Seen { ..seen, name: true, is_touching: true })
  }

  is_after_name = seen.name and not seen.is_touching
  if rest.starts_with("RECIPIENT") {
    return is_after_name
      and not seen.recipient
      and completes(rest[9..], Seen { ..seen, recipient: true, is_touching: true })
  }

  if rest.starts_with("TEXT") { return is_after_name and rest.size == 4 }
  if rest.starts_with("DATE") or rest.starts_with("TIME") {
    size = if rest.starts_with("DATETIME") { 8 } else { 4 }
    return not seen.stamp
      and completes(rest[size..], Seen { ..seen, stamp: true, is_touching: false })
  }

  completes(rest[1..], Seen { ..seen, is_touching: false })
}

pub spec fn starts_placeholder(text: [u8]) -> Bool {
  text.starts_with("NAME")
    or text.starts_with("RECIPIENT")
    or text.starts_with("TEXT")
    or text.starts_with("DATE")
    or text.starts_with("TIME")
}

// Bytes that start no placeholder only part the placeholders around them.
pub proof fn skip_marks(text: [u8], size: Int, seen: Seen) {
  require 0 < size <= text.size, every at in 0..size { not starts_placeholder(text[at..]) }
  claim completes(text, seen) == completes(text[size..], Seen { ..seen, is_touching: false })

  if size > 1 {
    skip_marks(text[1..], size - 1, Seen { ..seen, is_touching: false })
  }
}

// Punctuation has no capital, and so no part of a placeholder.
pub spec fn is_punctuation(text: [u8]) -> Bool {
  every byte in text { byte is not 'A'..='Z' }
}

pub spec fn is_stamp(text: [u8]) -> Bool { text == "TIME" or text == "DATE" or text == "DATETIME" }

// Returns true for a pattern that's well formed with a time before it, or without.
pub spec fn is_untimed(pattern: [u8]) -> Bool {
  is_well_formed(pattern) and completes(pattern, Seen { stamp: true })
}

pub proof fn skip_punctuation(marks: [u8], rest: [u8], seen: Seen) {
  require is_punctuation(marks)
  claim completes(marks + rest, seen)
    == completes(rest, Seen { ..seen, is_touching: seen.is_touching and marks.is_empty() })

  if not marks.is_empty() { skip_marks(marks + rest, marks.size, seen) }
}

proof fn skip_stamp(stamp: [u8], rest: [u8], seen: Seen) {
  require is_stamp(stamp), not seen.stamp
  require completes(rest, Seen { ..seen, stamp: true, is_touching: false })
  claim completes(stamp + rest, seen)
}

proof fn skip_name(rest: [u8], seen: Seen) {
  require not seen.name, completes(rest, Seen { ..seen, name: true, is_touching: true })
  claim completes("NAME" + rest, seen)
}

// The rest are the shapes of the patterns that lines propose. Each proof has a step for each part
// of the pattern, from its end to its start.

pub proof fn name_then_text(opening: [u8], closing: [u8]) {
  require is_punctuation(opening), is_punctuation(closing), not closing.is_empty()
  claim is_untimed(opening + "NAME" + closing + "TEXT")

  prove every stamp: Bool {
    completes(opening + ("NAME" + (closing + "TEXT")), Seen { stamp })
  } by {
    skip_punctuation(closing, "TEXT", Seen { name: true, stamp, is_touching: true })
    skip_name(closing + "TEXT", Seen { stamp })                             // the name
    skip_punctuation(opening, "NAME" + (closing + "TEXT"), Seen { stamp })  // the opening
  }
}

pub proof fn stamp_first(opening: [u8], stamp: [u8], link: [u8], tail: [u8]) {
  require is_punctuation(opening), is_stamp(stamp), is_punctuation(link), is_untimed(tail)
  claim is_well_formed(opening + stamp + link + tail)

  skip_punctuation(link, tail, Seen { stamp: true })  // the link
  skip_stamp(stamp, link + tail, Seen {})
  skip_punctuation(opening, stamp + (link + tail), Seen {})
}

pub proof fn name_first(opening: [u8], link: [u8], stamp: [u8], closing: [u8], ending: [u8]) {
  require is_punctuation(opening), is_punctuation(link), is_stamp(stamp), is_punctuation(closing)
  require ending.is_empty() or ending == "TEXT"
  claim is_well_formed(opening + "NAME" + link + stamp + closing + ending)

  tail = stamp + (closing + ending)
  skip_punctuation(closing, ending, Seen { name: true, stamp: true })  // the closing
  skip_stamp(stamp, closing + ending, Seen { name: true, is_touching: link.is_empty() })  // time
  skip_punctuation(link, tail, Seen { name: true, is_touching: true })  // the link
  skip_name(link + tail, Seen {})  // the name
  skip_punctuation(opening, "NAME" + (link + tail), Seen {})
}
