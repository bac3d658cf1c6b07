// Looks up the names in headers in the caller's list of participants.

import ./names

// A key that several participants share maps to none, since picking one could misquote another.
pub type Roster { listed: Set<Text>, by_key: Map<Text, Text?> }

pub fn Roster.new(participants: [Text]) -> Roster {
  var listed = Set<Text>(), by_key = Map<Text, Text?>()
  for participant in participants {
    if not listed.add(participant) { continue }
    key = names.key(participant)
    by_key[key] = if by_key.has(key) { none } else { participant }
  }

  Roster { listed, by_key }
}

// Returns the participant that a name means, as the list spells it.
pub fn Roster.find(self, name: Str) -> Text? {
  if @listed.has(name) { return name }
  plain = names.without_rank(name)
  if @listed.has(plain) { return plain }
  try @by_key.get(names.key(plain))
}
