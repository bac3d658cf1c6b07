// Finds the lines that don't fit the chosen layout, but may be somebody's header all the same.
// There are three kinds:
// - a header in another layout, as "Cy - yes" is among lines like "Ann: hi"
// - a header with a slip in its time, such as "[00:7] Ann: hi"
// - a participant's plain name, where the layout asks for capitals or a time

import ./blanks
import ./census { Census }
import ./doubts { Reason }
import ./layouts { Header, Layout }
import ./names
import ./proposals
import ./rosters { Roster, is_listed }
import ./typography

// How a line came out when it was matched with the layout.
pub type Fit =
  | header(is_bare: Bool)  // A bare one has no words on its line.
  | misfit                 // It may be a near miss.
  | ruled_out              // It already has a doubt, or is nobody's words.

// The reading of a line, whether in subtitles or in any other text.
pub trait Matched { fit(self, line: Str) -> Fit }

// What a file's near misses are judged by.
pub type NearMisses {
  in_other_layouts: Map<Size, Text>,  // the names in such headers, by the index of their line
  speaker_keys: Set<Text>,            // of those who have a turn
  are_most_headers_bare: Bool,
}

// Takes the readings once the turns are settled, and before any other line is read. The last two
// parameters only matter if the layout has a time.
pub fn NearMisses.new<T: Matched>(
  lines: [Str],
  readings: [T],
  layout: Layout,
  census: Census,
  roster: Roster?,
  take speaker_keys: Set<Text> = Set(),
  is_dated: Bool = false,
) -> NearMisses {
  require readings.size == lines.size

  var misfits = List<(Size, Str)>(), headers = 0, bare = 0
  for index, line in lines {
    match readings[index].fit(line) {
      :header(is_bare) => {
        headers += 1
        if is_bare { bare += 1 }
      }
      :misfit => if not blanks.is_all_blank(line) { misfits.push((index, line)) }
      :ruled_out => {}
    }
  }

  NearMisses {
    in_other_layouts: find_other_layouts(misfits, layout, census, roster, is_dated),
    speaker_keys,
    are_most_headers_bare: bare > headers / 2,
  }
}

// Returns the doubt about a line that doesn't fit the layout. `other` is any doubt that's been
// found about its words, which gives way to a header in another layout, but not to the other two
// kinds.
pub fn NearMisses.doubt(
  self,
  index: Size,
  line: Str,
  layout: Layout,
  roster: Roster?,
  other: Reason?,
) -> Reason? {
  claim if other is not none or owes_doubt(line, layout, roster) { result is not none }

  if @in_other_layouts.get(index) is some(name) { return :other_layout(name) }
  if other is not none { return other }
  have_own_lines = not layout.has_text or @are_most_headers_bare
  :other_layout(
    try (slipped_name(line, layout, roster, @speaker_keys)
      else plain_name(line, layout, roster, have_own_lines))
  )
}

// Returns true for a line that would be a participant's header but for its time, or, in a layout
// with no TEXT, is just a participant's name.
pub spec fn owes_doubt(line: Str, layout: Layout, roster: Roster?) -> Bool {
  has_slip(line, layout, roster)
    or (not layout.pattern.ends_with("TEXT") and is_plain_name(line, roster))
}

spec fn has_slip(line: Str, layout: Layout, roster: Roster?) -> Bool {
  opaque

  roster is some(list) and any name in layout.names_but_for_time(line) { list.knows(name) }
}

spec fn is_plain_name(line: Str, roster: Roster?) -> Bool {
  opaque

  roster is some(list) and not blanks.trim(line).is_empty() and list.knows(blanks.trim(line))
}

// Returns the name in a line that only its time keeps from being a header, if that's a
// participant's, or has its key among `speakers`.
fn slipped_name(line: Str, layout: Layout, roster: Roster?, speakers: Set<Text>) -> Str? {
  from line
  claim if has_slip(line, layout, roster) { result is not none }

  found = try layout.names_but_for_time(line).first_where(
    name => is_listed(name, roster) or speakers.has(names.key(names.without_rank(name)))
  )
  names.without_rank(found)
}

// Returns the participant's name that stands as a header would, without the capitals or whatever
// else the layout asks for.
fn plain_name(line: Str, layout: Layout, roster: Roster?, have_own_lines: Bool) -> Str? {
  from line
  claim if have_own_lines and is_plain_name(line, roster) { result is not none }

  text = blanks.trim(line)
  if roster is none or text.is_empty() { return none }
  if have_own_lines and is_listed(text, roster) { return names.without_rank(text) }
  found = try layout.names_before_period(text).last_where(name => is_listed(name, roster))
  names.without_rank(found)
}

// A name that's no speaker's, and the pattern that a line has it in.
data Stranger { pattern: Text, name: Text }

// Takes lines by their index, and returns the name in each that seems to be another layout's
// header.
fn find_other_layouts(
  misfits: [(Size, Str)],
  layout: Layout,
  census: Census,
  roster: Roster?,
  is_dated: Bool,
) -> Map<Size, Text> {
  var found = Map<Size, Text>(), first_lines = Map<Stranger, Size>(), proposed = Map<Text, Layout>()
  for (index, line) in misfits {
    if unreadable_name(line, layout, roster) is some(name) {
      found[index] = name
      continue
    }

    for pattern in proposals.patterns(line) {
      other = proposed.get_or_insert_by(pattern, () => proposals.layout_of(pattern))
      header = other.header(line) else continue
      if is_zone_of_notice(header, line, other, layout) { continue }
      name = names.without_rank(header.name)
      is_known = is_listed(header.name, roster) or census.standing(name) != :rejected
      if is_known or is_convincing(name, other, layout, is_dated) {
        found[index] = name
        break
      }

      if not may_be_stranger(header, line, other) { continue }
      first = first_lines.get_or_insert(Stranger { pattern, name }, index)
      if first == index { continue }
      if not found.has(first) { found[first] = name }
      found[index] = name
      break
    }
  }

  found
}

// Returns the name in a header that's in the chosen layout, but for a name that no pattern allows.
fn unreadable_name(line: Str, layout: Layout, roster: Roster?) -> Str? {
  from line

  if layout.name_ending_stamp(line) is some(name) { return name }
  name = try layout.ornamented_name(line)

  // Where prose can fit, "- Eggs: 2" is an item in a list.
  plain = name.trim_chars(typography.marker_characters).trim()
  is_contact = layout.is_distinctive() and names.look(plain).is_proper()
  if is_contact or is_listed(name, roster) { name } else { none }
}

// Returns true for the "9:41 EST - " of a notice in a layout that starts with "TIME - ".
fn is_zone_of_notice(header: Header, line: Str, other: Layout, chosen: Layout) -> Bool {
  other.has_zone_for_name(line)
    and chosen.leading_stamp(line) is some((_, size))
    and not chosen.has_stamp_next_to_name()
    and header.size <= size
}

// People who type a transcript mix layouts, as with "THE COURT:" between "Q." and "A.", or a time
// for the host alone. An app that dates each message doesn't.
fn is_convincing(name: Str, other: Layout, chosen: Layout, is_dated: Bool) -> Bool {
  is_export = is_dated and chosen.is_distinctive()
  (other.is_distinctive() or (other.has_colon() and not is_export)) and names.look(name).is_proper()
}

// Returns true for what's a header if it comes back, as "Cy - yes" is, and "Paris - France" won't.
fn may_be_stranger(header: Header, line: Str, other: Layout) -> Bool {
  // A line such as "[BEEP]" or "LOL" comes back too.
  if header.size == line.size and header.stamp is none { return false }
  look = names.look(header.name)
  look.is_proper() or (look.may_be_name() and other.has_colon())
}
