// Looks up the names in headers in the caller's list of participants.

import ./names

// A key or initials that several participants share map to none, since picking one could misquote
// another.
pub type Roster {
  pub readonly listed: Set<Text>,
  by_key: Map<Text, Text?>,
  by_initials: Map<Text, Text?>,
}
  claim every participant in @listed { @by_key.has(names.key(participant)) }
  claim every key, found in @by_key {
    (any participant in @listed { names.key(participant) == key })
      and (every participant: Text { (found == participant) == is_only(participant, key, @listed) })
  }
  claim every participant in @listed {
    if names.initials(participant) is some(initials) { @by_initials.has(initials) }
  }
  claim every initials, found in @by_initials {
    (any participant in @listed { names.initials(participant) == initials })
      and (every participant: Text {
        (found == participant) == alone_has_initials(participant, initials, @listed)
      })
  }

// Returns true if this participant has the key, and no other does.
spec fn is_only(participant: Str, key: Str, listed: Set<Text>) -> Bool {
  listed.has(participant)
    and names.key(participant) == key
    and every other in listed { other == participant or names.key(other) != key }
}

spec fn alone_has_initials(participant: Str, initials: Str, listed: Set<Text>) -> Bool {
  listed.has(participant)
    and names.initials(participant) == initials
    and every other in listed { other == participant or names.initials(other) != initials }
}

// Returns true if the name in a header means this participant. An exact match comes before one that
// ignores case and spacing, and initials come last. A name keeps its IRC rank if that gives a
// match.
pub spec fn means(name: Str, participant: Str, listed: Set<Text>) -> Bool {
  opaque

  claim if result { listed.has(participant) }

  plain = names.without_rank(name)
  if listed.has(name) { return participant == name }
  if listed.has(plain) { return participant == plain }
  has_rank = any other in listed { names.key(other) == names.key(name) }
  key = names.key(if has_rank { name } else { plain })
  if (any other in listed { names.key(other) == key }) { return is_only(participant, key, listed) }
  names.as_initials(plain) is some(initials) and alone_has_initials(participant, initials, listed)
}

pub spec fn Roster.knows(self, name: Str) -> Bool {
  any participant in @listed { means(name, participant, @listed) }
}

pub fn Roster.new(participants: [Text]) -> Roster {
  claim every name: Text { result.listed.has(name) == participants.has(name) }

  var listed = Set<Text>(), by_key = Map<Text, Text?>(), by_initials = Map<Text, Text?>()
  for participant in participants {
    if not listed.add(participant) { continue }
    key = names.key(participant)
    by_key[key] = if by_key.has(key) { none } else { participant }
    initials = names.initials(participant) else continue
    by_initials[initials] = if by_initials.has(initials) { none } else { participant }
  }

  Roster { listed, by_key, by_initials }
}

// Returns the participant that a name means, as the list spells it.
pub fn Roster.find(self, name: Str) -> Text? {
  claim if result is some(participant) { @listed.has(participant) }
  claim every participant: Text { (result == participant) == means(name, participant, @listed) }

  // Nobody is given a header that isn't in their name if it could be someone else's.
  spec keys = [names.key(name), names.key(names.without_rank(name))]
  claim if result is some(participant) and not keys.has(names.key(participant)) {
    names.initials(participant) is some(initials) and every other in @listed {
      other == participant or (not keys.has(names.key(other)) and names.initials(other) != initials)
    }
  }

  if @listed.has(name) { return name }
  plain = names.without_rank(name)
  if @listed.has(plain) { return plain }

  // A participant's own name may start as a rank does.
  if plain != name and @by_key.get(names.key(name)) is some(found) { return found }
  if @by_key.get(names.key(plain)) is some(found) { return found }
  try @by_initials.get(try names.as_initials(plain))
}

pub fn is_listed(name: Str, roster: Roster?) -> Bool {
  roster is some(list) and list.find(name) is not none
}
