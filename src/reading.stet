// Decides what each line starts, if anything, and whether that's in doubt.

import ./blanks
import ./census { Census }
import ./doubts { Reason }
import ./interruptions { Context, Dating, Finding, Interruption }
import ./layouts { Header, Layout }
import ./names
import ./near_misses { Fit, Matched, NearMisses }
import ./notices
import ./plans
import ./rosters { Roster }
import ./speakers { Speaker }
import ./stamps

pub type Start = turn(Speaker, Header) | interruption(Interruption) | preamble

// A line with no `start` continues the entry above it.
pub data Reading { start: Start? = none, doubt: Reason? = none }

pub Reading is Matched {
  fn fit(self, line: Str) -> Fit {
    if @start is some(:turn(_, header)) { return :header(is_bare: header.size == line.size) }
    if @doubt is none { :misfit } else { :ruled_out }
  }
}

pub fn Reading.is_turn(self) -> Bool { @start is some(:turn(_, _)) }

// Returns whose turn the line starts, if it starts one.
pub fn Reading.speaker(self) -> read Speaker? {
  if @start is some(:turn(speaker, _)) { speaker } else { none }
}

// Returns true if a reading of the line keeps all of the rules below.
pub spec fn Reading.is_sound(self, line: Str, layout: Layout, roster: Roster?) -> Bool {
  @follows_layout(line, layout)
    and @follows_roster(roster)
    and @cuts_within(line)
    and @flags_speech(line, layout)
    and if owes_turn(line, layout, roster) { @start is some(:turn(_, _)) }
}

// A turn starts only with the line's own header, and a header that starts none is flagged.
spec fn Reading.follows_layout(self, line: Str, layout: Layout) -> Bool {
  if @start is some(:turn(_, header)) {
    layout.header(line) == header
  } else {
    @doubt is not none or not layout.fits(line)
  }
}

// What's cut from the start of an entry is whole characters of its first line.
pub spec fn Reading.cuts_within(self, line: Str) -> Bool {
  match @start {
    some(:turn(_, header)) => line.is_boundary(header.size)
    some(:interruption(:notice(_, size))) => line.is_boundary(size)
    else => true
  }
}

// A notice with no time is flagged if it may be someone's words.
spec fn Reading.flags_speech(self, line: Str, layout: Layout) -> Bool {
  @start is not some(:interruption(:notice(none, _)))
    or @doubt is not none
    or not interruptions.may_be_speech(line, layout)
}

// A turn is that of whoever its header names, and an unknown speaker's is flagged.
spec fn Reading.follows_roster(self, roster: Roster?) -> Bool {
  some(:turn(speaker, header)) = @start else return true
  speakers.is_speaker_for(speaker, header.name, roster)
    and if speaker is :unknown(name) { @doubt == :unknown_name(name) }
}

// Returns true for a participant's header, unless it ends as WhatsApp marks a text of its own.
pub spec fn owes_turn(line: Str, layout: Layout, roster: Roster?) -> Bool {
  layout.header(line) is some(header)
    and roster is some(list)
    and list.knows(header.name)
    and not line[..header.size].ends_with(": \u{200e}")
}

// A line is noticed if it starts a turn or is flagged.
pub spec fn Reading.is_noticed(self) -> Bool { @start is some(:turn(_, _)) or @doubt is not none }

// The turns are settled first, since every other line is judged by what they have in common.
pub fn read(lines: [Str], layout: Layout, roster: Roster?) -> List<Reading> {
  from lines
  claim result.size == lines.size
  claim every index, line in lines { result[index].is_sound(line, layout, roster) }
  claim every index, line in lines {
    if near_misses.owes_doubt(line, layout, roster) { result[index].is_noticed() }
  }

  claim plans.most_lack_years(result)
    or every index, line in lines { plans.is_kept(line, result[index]) }

  census = Census(lines, layout)
  var readings = lines.map(line => read_header(line, layout, census, roster))
  spec headers = readings
  may_have_plans = not plans.most_lack_years(readings)
  if may_have_plans { plans.reject_turns(edit readings, lines, layout, roster) }

  read_other_lines(edit readings, lines, layout, census, roster, may_have_plans)
  proof if not may_have_plans { plans.same_counts(headers, readings) }
  readings
}

// Reads a text that has no layout. Only its first line of text is flagged.
pub fn read_without_layout(lines: [Str]) -> List<Reading> {
  claim result.size == lines.size and result.all(reading => reading.start is none)

  first = lines.find_where(line => not blanks.is_all_blank(line))
  List.filled_by(lines.size, index => Reading {
    doubt: if first == index { :no_layout } else { none },
  })
}

// Decides whether a line starts a turn. One that doesn't fit the layout gets an empty reading.
pub fn read_header(line: Str, layout: Layout, census: Census, roster: Roster?) -> Reading {
  from line
  claim result.is_sound(line, layout, roster) and result.start is none | some(:turn(_, _))

  header = layout.header(line) else return Reading {}
  if notices.is_marked_by_app(line, header) { return Reading { doubt: :doubtful_notice } }
  speaker = speakers.identify(header.name, roster)

  // A participant speaks whatever their name looks like.
  if roster is not none and speaker is :named(_) {
    return Reading { start: :turn(speaker, header) }
  }

  name = names.without_rank(header.name)
  standing = census.standing(name)
  if standing == :rejected or (stamps.is_date_line(line) and not layout.has_zone_for_name(line)) {
    return Reading { doubt: :rejected_name(name) }
  }

  doubt = speakers.doubt_about(speaker)
    else if standing == :doubtful { :doubtful_name(name) } else { none }
  Reading { start: :turn(speaker, header), doubt }
}

// Sets interruptions apart, and flags near misses. This goes backward, as a line is set apart only
// if none of the turn's text comes after it.
fn read_other_lines(
  edit readings: List<Reading>,
  lines: [Str],
  layout: Layout,
  census: Census,
  roster: Roster?,
  may_have_plans: Bool,
) {
  require readings.size == lines.size
  proved require every index, line in lines { readings[index].cuts_within(line) }
  proved require every index, line in lines { readings[index].flags_speech(line, layout) }
  proved require every reading in readings { reading.start is none | some(:turn(_, _)) }
  claim readings.size == lines.size
  claim every index, line in lines { readings[index].cuts_within(line) }
  claim every index, line in lines { readings[index].flags_speech(line, layout) }
  claim every index, after in readings { keeps_turn_and_doubt((old readings)[index], after) }
  claim every index, line in lines {
    if near_misses.owes_doubt(line, layout, roster) { readings[index].is_noticed() }
  }

  claim every index, line in lines {
    if may_have_plans { plans.is_kept(line, readings[index]) }
  }

  dating = dating_of(readings)
  keys = if layout.has_stamp { speaker_keys(readings) } else { Set<Text>() }
  missed = NearMisses(lines, readings, layout, census, roster, keys, is_dated: dating == :dated)
  var is_last = true
  for index, line in reverse lines {
    is_blank = blanks.is_all_blank(line)
    if readings[index].start is none {
      found = if is_blank {
        Finding {}
      } else {
        interruptions.read(line, layout, Context {
          dating,
          is_last,
          is_first_text: ends_with_bare_header(lines[..index], readings),
          is_after_blank: index == 0 or blanks.is_all_blank(lines[index - 1]),
        })
      }

      // A header that was rejected keeps that doubt, whatever else its line turns out to be.
      readings[index] = if may_have_plans and plans.passes_for_notice(line, found) {
        Reading { doubt: readings[index].doubt else :kept_as_text }
      } else {
        Reading {
          start: found.interruption.map(interruption => Start.interruption(interruption)),
          doubt: readings[index].doubt else missed.doubt(index, line, layout, roster, found.doubt),
        }
      }
    }

    if not is_blank { is_last = readings[index].start is not none }
  }
}

pub spec fn keeps_turn_and_doubt(before: Reading, after: Reading) -> Bool {
  if before.start is not none { return after == before }
  after.start is not some(:turn(_, _)) and (before.doubt is none or after.doubt == before.doubt)
}

fn ends_with_bare_header(lines: [Str], readings: [Reading]) -> Bool {
  require lines.size <= readings.size

  last = lines.find_last_where(line => not blanks.is_all_blank(line)) else return false
  readings[last].fit(lines[last]) == :header(is_bare: true)
}

fn dating_of(readings: [Reading]) -> Dating {
  dated = readings.count(
    reading => reading.start is some(:turn(_, header))
      and header.stamp is some(stamp)
      and stamp.form != :time
  )
  time_only = readings.count(
    reading => reading.start is some(:turn(_, header)) and header.stamp?.form == :time
  )
  if dated > time_only { :dated } else if time_only > 0 { :time_only } else { :untimed }
}

// Returns the keys of the names that turns start with, apart from those on some lines.
pub fn speaker_keys(readings: [Reading], left_out: Set<Size> = Set()) -> Set<Text> {
  var spellings = Set<Text>()
  for index, reading in readings {
    if reading.start is some(:turn(_, header)) and not left_out.has(index) {
      spellings.add(header.name)
    }
  }

  Set.of(spellings.map(name => names.key(names.without_rank(name))))
}
