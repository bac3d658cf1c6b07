// Says which patterns are well formed, for proofs. None of this is built.

// What the start of a pattern has had. `is_touching` is true straight after a NAME or a RECIPIENT.
pub data Seen {
  name: Bool = false,
  recipient: Bool = false,
  stamp: Bool = false,
  is_touching: Bool = false,
}

pub spec fn is_well_formed(pattern: [u8]) -> Bool { completes(pattern, Seen {}) }

// Returns true if `rest` may be the rest of a pattern.
pub spec fn completes(rest: [u8], seen: Seen) -> Bool {
  if rest.is_empty() { return seen.name }
  if rest.starts_with("NAME") {
    return not seen.name and completes(rest[4..], Seen { ..seen, name: true, is_touching: true })
  }

  is_after_name = seen.name and not seen.is_touching
  if rest.starts_with("RECIPIENT") {
    return is_after_name
      and not seen.recipient
      and completes(rest[9..], Seen { ..seen, recipient: true, is_touching: true })
  }

  if rest.starts_with("TEXT") { return is_after_name and rest.size == 4 }
  if rest.starts_with("DATE") or rest.starts_with("TIME") {
    size = if rest.starts_with("DATETIME") { 8 } else { 4 }
    return not seen.stamp
      and completes(rest[size..], Seen { ..seen, stamp: true, is_touching: false })
  }

  completes(rest[1..], Seen { ..seen, is_touching: false })
}

pub spec fn starts_placeholder(text: [u8]) -> Bool {
  text.starts_with("NAME")
    or text.starts_with("RECIPIENT")
    or text.starts_with("TEXT")
    or text.starts_with("DATE")
    or text.starts_with("TIME")
}

// Bytes that start no placeholder only part the placeholders around them.
pub proof fn skip_marks(text: [u8], size: Int, seen: Seen) {
  require 0 < size <= text.size, every at in 0..size { not starts_placeholder(text[at..]) }
  claim completes(text, seen) == completes(text[size..], Seen { ..seen, is_touching: false })

  prove not starts_placeholder(text[0..])

  if size > 1 {
    prove every at in 0..size - 1 { text[1..][at..] == text[at + 1..] }
    skip_marks(text[1..], size - 1, Seen { ..seen, is_touching: false })
  }
}
