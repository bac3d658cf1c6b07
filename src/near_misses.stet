// Finds the lines that don't fit the chosen layout, but may be somebody's header all the same.

import ./blanks
import ./census { Census }
import ./layouts { Header, Layout }
import ./names
import ./proposals
import ./rosters { Roster, is_listed }

// A name that's no speaker's, and the pattern that a line has it in.
data Stranger { pattern: Text, name: Text }

// Takes the lines that don't fit, by index, and returns the name in each that seems to be a header.
pub fn find(
  lines: [(Size, Str)],
  layout: Layout,
  census: Census,
  roster: Roster?,
  is_dated: Bool,
) -> Map<Size, Text> {
  var found = Map<Size, Text>(), first_lines = Map<Stranger, Size>()
  for (index, line) in lines {
    if unreadable_name(line, layout, roster) is some(name) {
      found[index] = name
      continue
    }

    for pattern in proposals.patterns(line) {
      other = proposals.layout_of(pattern)
      header = other.header(line) else continue
      if is_zone_of_notice(header, line, other, layout) { continue }
      name = names.without_rank(header.name)
      is_known = is_listed(header.name, roster) or census.standing(name) != :rejected
      if is_known or is_convincing(name, other, layout, is_dated) {
        found[index] = name
        break
      }

      if not may_be_stranger(header, line, other) { continue }
      first = first_lines.get_or_insert(Stranger { pattern, name }, index)
      if first == index { continue }
      if not found.has(first) { found[first] = name }
      found[index] = name
      break
    }
  }

  found
}

// Returns true for a line that would be a participant's header but for its time, or, in a layout
// with no TEXT, is just a participant's name.
pub spec fn owes_doubt(line: Str, layout: Layout, roster: Roster?) -> Bool {
  has_slip(line, layout, roster)
    or (not layout.pattern.ends_with("TEXT") and is_plain_name(line, roster))
}

spec fn has_slip(line: Str, layout: Layout, roster: Roster?) -> Bool {
  opaque

  roster is some(list) and any name in layout.names_but_for_time(line) { list.knows(name) }
}

spec fn is_plain_name(line: Str, roster: Roster?) -> Bool {
  opaque

  roster is some(list) and not blanks.trim(line).is_empty() and list.knows(blanks.trim(line))
}

// Returns the name in a line that only its time keeps from being a header, if that's a
// participant's, or has its key among `speakers`.
pub fn slipped_name(line: Str, layout: Layout, roster: Roster?, speakers: Set<Text>) -> Str? {
  from line
  claim if has_slip(line, layout, roster) { result is not none }

  found = try layout.names_but_for_time(line).first_where(
    name => is_listed(name, roster) or speakers.has(names.key(names.without_rank(name)))
  )
  names.without_rank(found)
}

// Returns true if headers have a line to themselves. `bare` of the file's `headers` have no words
// there.
pub fn have_own_lines(layout: Layout, bare: Int, headers: Int) -> Bool {
  not layout.pattern.ends_with("TEXT") or bare > headers / 2
}

// Returns the participant's name that stands as a header would, without the capitals or whatever
// else the layout asks for.
pub fn plain_name(line: Str, layout: Layout, roster: Roster?, has_own_lines: Bool) -> Str? {
  from line
  claim if has_own_lines and is_plain_name(line, roster) { result is not none }

  text = blanks.trim(line)
  if roster is none or text.is_empty() { return none }
  if has_own_lines and is_listed(text, roster) { return names.without_rank(text) }
  found = try layout.names_before_period(text).last_where(name => is_listed(name, roster))
  names.without_rank(found)
}

// Returns the name in a header that's in the chosen layout, but for a name that no pattern allows.
fn unreadable_name(line: Str, layout: Layout, roster: Roster?) -> Str? {
  from line

  if layout.name_ending_stamp(line) is some(name) { return name }
  name = try layout.ornamented_name(line)

  // Where prose can fit, "- Eggs: 2" is an item in a list.
  plain = name.trim_chars(layouts.marker_characters).trim()
  is_contact = layout.is_distinctive() and names.look(plain).is_proper()
  if is_contact or is_listed(name, roster) { name } else { none }
}

// Returns true for the "9:41 EST - " of a notice in a layout that starts with "TIME - ".
fn is_zone_of_notice(header: Header, line: Str, other: Layout, chosen: Layout) -> Bool {
  other.has_zone_for_name(line)
    and chosen.leading_stamp(line) is some((_, size))
    and not chosen.has_stamp_next_to_name()
    and header.size <= size
}

// People who type a transcript mix layouts, as with "THE COURT:" between "Q." and "A.", or a time
// for the host alone. An app that dates each message doesn't.
fn is_convincing(name: Str, other: Layout, chosen: Layout, is_dated: Bool) -> Bool {
  is_export = is_dated and chosen.is_distinctive()
  (other.is_distinctive() or (other.pattern.has(':') and not is_export))
    and names.look(name).is_proper()
}

// Returns true for what's a header if it comes back, as "Cy - yes" is, and "Paris - France" won't.
fn may_be_stranger(header: Header, line: Str, other: Layout) -> Bool {
  // A line such as "[BEEP]" or "LOL" comes back too.
  if header.size == line.size and header.stamp is none { return false }
  look = names.look(header.name)
  look.is_proper() or (look.may_be_name() and other.pattern.has(':'))
}
