// Looks up the names in headers in the caller's list of participants.

import ./names

// A key that several participants share maps to none, since picking one could misquote another.
pub type Roster { pub readonly listed: Set<Text>, by_key: Map<Text, Text?> }
  claim every _, found in @by_key {
    if found is some(participant) { @listed.has(participant) }
  }

pub fn Roster.new(participants: [Text]) -> Roster {
  claim every name: Text { result.listed.has(name) == participants.has(name) }

  var listed = Set<Text>(), by_key = Map<Text, Text?>()
  for participant in participants {
    if not listed.add(participant) { continue }
    key = names.key(participant)
    by_key[key] = if by_key.has(key) { none } else { participant }
  }

  Roster { listed, by_key }
}

// Returns the participant that a name means, as the list spells it.
pub fn Roster.find(self, name: Str) -> Text? {
  claim if result is some(participant) { @listed.has(participant) }
  claim if @listed.has(name) { result == name }

  if @listed.has(name) { return name }
  plain = names.without_rank(name)
  if @listed.has(plain) { return plain }

  // A participant's own name may start as a rank does.
  if plain != name and @by_key.get(names.key(name)) is some(found) { return found }
  try @by_key.get(names.key(plain))
}
