// Finds the cues in a WebVTT or SRT file, and tells their words from the lines around them.

must only panic explicitly

import unicode
import ./blanks

// `first_line` is the index of the cue's label, or else of its timing line.
pub data CueTimes { first_line: Size, start: Str, end: Str }

// `cue` is the cue whose words a line is. A stray line is in no cue or block, so it's taken for
// more of the cue above, if there is one.
pub data Role { cue: CueTimes? = none, is_stray: Bool = false }

// What a line is part of. The frame is a label, or a block that's nobody's words.
type Block = gap | frame | words | stray

const time_characters = ascii_set("0123456789:.,")

// A cue's times are copied into each of its turns, so longer ones could take quadratic memory.
const most_bytes_in_time = 64

pub fn are_subtitles(lines: [Str]) -> Bool {
  first = lines.find_where(line => not blanks.is_all_blank(line)) else return false
  are_webvtt(lines) or is_timing(lines[first]) or is_label(lines, first, is_webvtt: false)
}

fn are_webvtt(lines: [Str]) -> Bool {
  first = lines.find_where(line => not blanks.is_all_blank(line)) else return false
  starts_with_word(lines[first], "WEBVTT")
}

// No label or timing line is a cue's words, and a cue starts above its words.
pub spec fn Role.is_sound(self, lines: [Str], index: Int) -> Bool {
  cue = @cue else return true
  cue.first_line < index < lines.size
    and not is_timing(lines[index])
    and not is_label(lines, index, are_webvtt(lines))
}

// Returns the role of each line of subtitles.
pub fn read(lines: [Str]) -> List<Role> {
  from lines
  claim result.size == lines.size
  claim every index, role in result { role.is_sound(lines, index) }

  opening = lines.find_where(line => not blanks.is_all_blank(line))
  is_webvtt = are_webvtt(lines)
  var roles = List<Role>(), cue: CueTimes? = none, block = Block.gap, label: Size? = none
  for index, line in lines {
    invariant roles.size == index and every at, role in roles { role.is_sound(lines, at) }
    invariant if cue is some(above) { above.first_line < index }
    invariant if label is some(at) { at < index }

    if read_timing(line) is some((start, end)) {
      cue = CueTimes { first_line: label else index, start, end }
      label = none
      block = :words
      roles.push(Role {})
      continue
    }

    if blanks.is_all_blank(line) {
      block = :gap
    } else if is_webvtt and opening == index {
      block = :frame
    } else if is_label(lines, index, is_webvtt) {
      label = index
      block = :frame
    } else if block == :gap {
      block = if is_webvtt and opens_block(line) { :frame } else { :stray }
    }

    roles.push(match block {
      :words => Role { cue }
      :stray => Role { cue, is_stray: true }
      :gap | :frame => Role {}
    })
  }

  roles
}

fn is_label(lines: [Str], index: Size, is_webvtt: Bool) -> Bool {
  index < lines.size - 1
    and (index == 0 or blanks.is_all_blank(lines[index - 1]))
    and (is_webvtt or is_number(blanks.trim(lines[index])))
    and is_timing(lines[index + 1])
}

fn opens_block(line: Str) -> Bool {
  starts_with_word(line, "NOTE") or blanks.trim(line) is "STYLE" | "REGION"
}

fn starts_with_word(line: Str, word: Str) -> Bool {
  blanks.skip(line).strip_prefix(word) is some(rest) and ends_word(rest)
}

fn ends_word(rest: Str) -> Bool { rest.is_empty() or blanks.starts_blank(rest) }

fn is_timing(line: Str) -> Bool { read_timing(line) is not none }

// Returns the start and the end in "00:01.000 --> 00:04.000 align:start".
fn read_timing(line: Str) -> (Str, Str)? {
  (start, after_start) = try split_time(line)
  (end, rest) = try split_time(try blanks.skip(after_start).strip_prefix("-->"))
  if not (ends_word(rest) and unicode.words(blanks.trim(rest)).all(is_setting)) { return none }
  (start, end)
}

fn split_time(text: Str) -> (Str, Str)? {
  start = blanks.skip(text)
  rest = start.trim_start_chars(time_characters)
  time = blanks.before(start, rest)
  if is_time(time) { (time, rest) } else { none }
}

// Returns true for 00:04, 00:04.500 or 00:00:04,500. A header's time is another thing: it may have
// a date, a zone or a frame number, and has no comma after just minutes and seconds.
pub fn is_time(text: Str) -> Bool {
  if not text.has(':') or text.size > most_bytes_in_time { return false }
  (clock, fraction) = text.cut_in(ascii_set(".,"))
  if fraction is some(digits) and not is_number(digits) { return false }
  fields = clock.split(':').list()
  fields.all(is_number) and match fields {
    [_, seconds] => seconds.size == 2
    [_, minutes, seconds] => minutes.size <= 2 and seconds.size <= 2
    else => false
  }
}

fn is_number(text: Str) -> Bool {
  not text.is_empty() and text.bytes.all(byte => byte.is_digit())
}

// A setting is dropped, so "Ann:hi" and "https://a.example" mustn't pass for one.
fn is_setting(word: Str) -> Bool {
  (name, after) = word.cut(':')
  value = after else return false
  is_lower_case = not name.is_empty() and name.bytes.all(byte => byte is 'a'..='z' | '-')
  (is_lower_case or name is "X1" | "X2" | "Y1" | "Y2")
    and not (value.is_empty() or value.starts_with("//"))
}
