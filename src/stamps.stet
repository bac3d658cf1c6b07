// Recognizes dates and times, without working out what they mean: nothing in a file says whether
// 03/04 is in March or April.
//
// Each `after_` function reads something at the start of a text and returns what follows it, or
// returns none if the text doesn't start that way.

must only panic explicitly

import unicode
import ./blanks
import ./typography

pub type Form = time | date | date_and_time

// Where a stamp stands, which decides how far it reaches.
// - Only in brackets may it be a span, as in "Ann 9:41 - 10:30 suits me" 10:30 is a word.
// - Only where no name can come just before it may "1 May 15 9:41" have the year 15.
// - Before a speaker's words, only blanks part it from them, and they may start with "Am" or "3/4".
pub table Place | has_spans: Bool | has_short_years: Bool {
  line_start    | false           | true
  after_bracket | true            | true
  in_brackets   | true            | false
  before_words  | false           | false
  elsewhere     | false           | false
}

// Returns the place of a stamp that follows this much of a line or a pattern. `is_closed` is true
// if a bracket closes after the stamp.
pub fn place_after(before: Str, is_closed: Bool = false) -> Place {
  is_first = blanks.is_all_blank(before)
  if typography.open_brackets(before) <= 0 and not is_closed {
    return if is_first { :line_start } else { :elsewhere }
  }

  if is_first or before.bytes.last() is some('[' | '(') { :after_bracket } else { :in_brackets }
}

// Which zones a time may end with. UTC, GMT, Z and a touching +01:00 always belong to the time. The
// others, such as EST or -0500, are ambiguous, as one may be a name, as in "0:04 JST: Where?".
pub type Zones = any_kind | unambiguous

// A date, a time or both, as they were written.
pub data Stamp { text: Str, form: Form, rest: Str }

pub fn Stamp.has_number(self) -> Bool { has_digit(@text) }

// Returns true if it has a day, or a date with no year, before or after any time.
pub fn Stamp.lacks_year(self) -> Bool {
  @form != :time and starts_without_year(skip_comma(after_time(@text) else @text))
}

// Returns true if the line starts with a day, or a date with no year, which may be in brackets.
pub fn starts_without_year(line: Str) -> Bool {
  text = unicode.split_prefix_where(line, c => blanks.is_blank(c) or c is '[' | '(').1
  after_date(text, needs_year: true) is none
    and after_date(text) is not none
    and after_short_year_and_time(text, :line_start, :any_kind) is none
}

fn has_digit(text: Str) -> Bool { text.chars.any(c => unicode.is_digit(c)) }

const months: List<Text> = [
  "january", "february", "march", "april", "may", "june", "july", "august", "september", "october",
  "november", "december", "jan", "feb", "mar", "apr", "jun", "jul", "aug", "sep", "sept", "oct",
  "nov", "dec",
]

const weekdays: List<Text> = [
  "monday", "tuesday", "wednesday", "thursday", "friday", "saturday", "sunday",
]

// These are never a date by themselves, since Sun is also a surname.
const short_weekdays: List<Text> = [
  "mon", "tue", "tues", "wed", "thu", "thurs", "fri", "sat", "sun",
]

const relative_days: List<Text> = ["today", "yesterday"]
const ordinal_endings: List<Text> = ["st", "nd", "rd", "th"]
const words_for_at: List<Text> = ["at", "à", "às", "a las", "um", "om", "kl.", "klo", "-"]
const universal_zones: List<Text> = ["utc", "gmt"]

const ambiguous_zones: List<Text> = [
  "EST", "EDT", "CST", "CDT", "MST", "MDT", "PST", "PDT", "BST", "CET", "CEST", "IST", "JST",
  "AEST", "AEDT",
]

const capitals = ascii_set_where(c => c is 'A'..='Z')
const offset_minutes: List<Text> = ["00", "30", "45"]

// The arrow has to come before the hyphen, which it starts with.
const span_joints: List<Text> = ["-->", "-", "–"]

// The halves of the day, which may end any time that a 12-hour clock could show.
const endings_of_any_time: List<Text> = [
  "am",
  "pm",
  "a.m.",
  "p.m.",
  "a. m.",
  "p. m.",
  "a.\u{a0}m.",
  "p.\u{a0}m.",
  "a.\u{202f}m.",
  "p.\u{202f}m.",
  "vorm.",
  "nachm.",
  "ص",
  "م",
]

// Most of these may be words too, so they end a time only as a chat export has them: after a date,
// and before " - " or "]".
const endings_of_dated_time: List<Text> = [
  "π.μ.", "μ.μ.", "da manhã", "da tarde", "da noite", "da madrugada", "morgens", "mittags",
  "abends", "nachts", "in the morning", "in the afternoon", "in the evening", "at night",
]

// Chinese, Japanese and Korean put the part of the day first.
const openings_of_time: List<Text> = [
  "上午", "下午", "中午", "晚上", "凌晨", "清晨", "早上", "傍晚", "午前", "午後", "오전", "오후",
]

// Reads the longest stamp that starts the text, and that its place allows.
pub fn read(text: Str, place: Place = :elsewhere, zones: Zones = :any_kind) -> Stamp? {
  (form, after_start) = try read_form(text, place, zones)
  var rest = after_start
  if place.has_spans and form != :date { rest = after_span_end(rest, place, zones) else rest }
  Stamp { text: blanks.trim(blanks.before(text, rest)), form, rest }
}

// Reads the " --> 0:04" of "0:00 --> 0:04".
fn after_span_end(text: Str, place: Place, zones: Zones) -> Str? {
  end = blanks.skip(try after_any(blanks.skip(text), span_joints))
  (form, rest) = try read_form(end, place, zones)
  if form == :date { none } else { rest }
}

fn read_form(text: Str, place: Place, zones: Zones) -> (Form, Str)? {
  if after_date(text) is some(rest) {
    end = after_time_of_date(skip_at(rest), place, zones)
      else after_short_year_and_time(text, place, zones)
      else return (:date, rest)
    return (:date_and_time, end)
  }

  rest = try after_time(text, place, zones)
  if after_numeric_date(skip_comma(rest), needs_year: may_start_words(rest, place)) is some(end) {
    return (:date_and_time, end)
  }

  (:time, rest)
}

// Reads "5 May 21, 9:41". Only the time tells that year from any other number.
fn after_short_year_and_time(text: Str, place: Place, zones: Zones) -> Str? {
  if not place.has_short_years { return none }
  rest = try after_date(text, year_digits: 2, needs_year: true)
  after_time_of_date(skip_at(rest), place, zones)
}

fn may_start_words(text: Str, place: Place) -> Bool {
  place == :before_words and blanks.starts_blank(text)
}

// Returns true if the line holds nothing but a date with a day number, and a time. They may be set
// apart as a name and a time would be, as in "March 3   2:00PM" or "[2:00PM] March 3".
pub fn is_date_line(line: Str) -> Bool {
  text = skip_punctuation(line)
  rest = after_date_then_time(text, year_digits: 4)
    else after_date_then_time(text, year_digits: 2)
    else after_time_then_date(text)
    else return false

  skip_punctuation(rest).is_empty()
}

fn after_date_then_time(text: Str, year_digits: Int) -> Str? {
  after_time_of_date(skip_punctuation(skip_at(try after_numbered_date(text, year_digits))))
}

fn after_time_then_date(text: Str) -> Str? {
  after_numbered_date(skip_punctuation(try after_time(text)))
}

fn after_numbered_date(text: Str, year_digits: Int = 4) -> Str? {
  rest = try after_date(text, year_digits)
  if has_digit(blanks.before(text, rest)) { rest } else { none }
}

// Only a date before it tells the time 21.41 from a number, or an offset from a phone number.
fn after_time_of_date(text: Str, place: Place = :elsewhere, zones: Zones = :any_kind) -> Str? {
  clock = try (read_clock(text, ":", place) else read_clock(text, ".", place))
  if after_dated_ending(clock.rest) is some(rest) { return rest }
  if after_zone(clock.rest, place, zones) is some(rest) { return rest }
  if zones == :unambiguous or not clock.has_seconds { return clock.rest }
  after_time_offset(clock.rest, place) else clock.rest
}

fn after_dated_ending(text: Str) -> Str? {
  rest = try after_word(skip_space(text), endings_of_dated_time)
  if rest.starts_with(" - ") or rest.starts_with("]") { rest } else { none }
}

fn after_time(text: Str, place: Place = :elsewhere, zones: Zones = :any_kind) -> Str? {
  rest = (try read_clock(text, ":", place)).rest
  after_zone(rest, place, zones) else rest
}

// A time, up to its zone.
data ClockTime { has_seconds: Bool, rest: Str }

fn read_clock(text: Str, separator: Str, place: Place) -> ClockTime? {
  from text

  start = if after_any(text, openings_of_time) is some(rest) { skip_space(rest) } else { text }

  // An offset into a recording may count its minutes past 99.
  (hour, after_hour) = try read_number(start, 1, 3)
  var rest = try after_sixtieths(after_hour, separator)
  seconds = after_sixtieths(rest, separator)
  if seconds is some(after_seconds) {
    rest = after_fraction(after_seconds) else after_frame(after_seconds) else after_seconds
  } else if separator == ":" and rest.starts_with(".") {
    // A comma here would separate fields, as in "21:41,31/12/2020".
    rest = after_fraction(rest) else rest
  }

  if hour <= 12 and not (may_start_words(rest, place) and skip_space(rest).starts_with("Am")) {
    rest = after_word(skip_space(rest), endings_of_any_time) else rest
  }

  ClockTime { has_seconds: seconds is not none, rest }
}

fn after_sixtieths(text: Str, separator: Str) -> Str? {
  from text

  (count, rest) = try read_number(try text.strip_prefix(separator), 2, 2)
  if count < 60 { rest } else { none }
}

// A tool that prints a float may write any number of digits.
fn after_fraction(text: Str) -> Str? {
  start = try (text.strip_prefix(".") else text.strip_prefix(","))
  (digits, rest) = unicode.split_prefix_where(start, c => unicode.is_digit(c))
  if digits.is_empty() { none } else { skip_direction_mark(rest) }
}

fn after_frame(text: Str) -> Str? { (try read_number(try text.strip_prefix(":"), 2, 2)).1 }

fn after_zone(text: Str, place: Place, zones: Zones) -> Str? {
  if text.strip_prefix("+") is some(offset) {
    return after_sixtieths((try read_number(offset, 2, 2)).1, ":")
  }

  name = skip_space(text)
  if (after_word(text, ["z"]) else after_word(name, universal_zones)) is some(rest) { return rest }
  if zones == :unambiguous or name.size == text.size or may_start_words(text, place) { return none }
  after_zone_name(name, place)
}

fn after_time_offset(text: Str, place: Place) -> Str? {
  if may_start_words(text, place) { return none }
  rest = try after_offset(skip_space(text))

  // The -09:45 of "[1/5/21 09:41:05-09:45:10]" starts the end of a span.
  end = after_time(skip_space(text).trim_prefix("-"), place) else return rest
  if place.has_spans and end.size < rest.size { none } else { rest }
}

// Reads an ambiguous zone, whatever comes before it.
pub fn after_ambiguous_zone(text: Str) -> Str? { after_zone_name(text) else after_offset(text) }

// Reads the EST of "EST: hi", but not of "ESTHER", "EST2" or "EST-support".
fn after_zone_name(text: Str, place: Place = :elsewhere) -> Str? {
  rest = text.trim_start_chars(capitals)
  name = blanks.before(text, rest)
  if name.size < 3 or not ambiguous_zones.has(name) { return none }
  var ahead = rest
  c = ahead.next_char() else return rest
  may_join =
    c is '\'' | '’' | '.' | '/' | '(' | '#' | '@' | '&' | '+' or (c == '-' and not place.has_spans)

  if starts_word(if may_join { ahead } else { rest }) { none } else { rest }
}

fn starts_word(text: Str) -> Bool {
  blanks.first_char(text) is some(c) and (unicode.is_letter(c) or unicode.is_digit(c) or c == '_')
}

// Reads +0100 or -05:00.
fn after_offset(text: Str) -> Str? {
  start = try (text.strip_prefix("+") else text.strip_prefix("-"))
  hours = start.first_bytes(2)
  if hours.size < 2 or (try hours.parse_digits(10)) > 14 { return none }
  rest = try after_any(start.trim_prefix(hours).trim_prefix(":"), offset_minutes)
  if blanks.first_char(rest) is some(c) and unicode.is_digit(c) { none } else { rest }
}

// `year_digits` is the size of a year that follows a day and a month's name.
fn after_date(text: Str, year_digits: Int = 4, needs_year: Bool = false) -> Str? {
  after_weekday = after_word(text, weekdays)
  day = after_weekday else after_word(text, short_weekdays)
  start = if day is some(rest) { skip_comma(rest.trim_prefix(".")) } else { text }
  if (after_numeric_date(start, needs_year)
        else after_named_date(start, year_digits, needs_year)
        else after_cjk_date(start))
      is some(rest) {
    return after_trailing_weekday(rest) else rest
  }

  if needs_year { none } else { after_weekday else after_word(text, relative_days) }
}

fn after_trailing_weekday(text: Str) -> Str? {
  start = skip_space(text)
  inside = start.strip_prefix("(") else return after_word(start, weekdays)
  (try after_word(inside, short_weekdays)).strip_prefix(")")
}

// Reads 2021-01-05, 1/5/21, 05.01.2021, 2021. 1. 5. or 31/12.
fn after_numeric_date(text: Str, needs_year: Bool = false) -> Str? {
  (first, after_first) = try read_number(text, 1, 4)
  separator = after_first.first_bytes(1)
  if separator is not "/" | "-" | "." { return none }
  (second, after_second) = try read_number(try after_date_separator(after_first, separator), 1, 2)
  if not (1 <= second <= 31) { return none }

  if after_date_separator(after_second, separator) is some(last) {
    (third, rest) = try read_number(last, 1, 4)
    if not (are_month_and_day(first, second) or are_month_and_day(second, third)) { return none }
    return if separator == "." { rest.trim_prefix(".") } else { rest }
  }

  if not needs_year and separator == "/" and 1 <= first <= 31 { after_second } else { none }
}

// They may come in either order.
fn are_month_and_day(a: Int, b: Int) -> Bool { 1 <= min(a, b) <= 12 and max(a, b) <= 31 }

fn after_date_separator(text: Str, separator: Str) -> Str? {
  from text

  rest = try text.strip_prefix(separator)
  if separator == "." { skip_space(rest) } else { rest }
}

// Reads January 5th, 2021, 5 Jan 2021 or 05-Jan-21.
fn after_named_date(text: Str, year_digits: Int, needs_year: Bool) -> Str? {
  rest = if after_month(text) is some(day) {
    try after_day(skip_space(day))
  } else {
    month = try after_day(text)
    if month.strip_prefix("-") is some(dashed) {
      year = try (try after_month(dashed)).strip_prefix("-")
      return (try read_number(year, 2, 4)).1
    }

    try after_month(skip_space(month.trim_prefix(".")).trim_prefix("of "))
  }

  if read_number(skip_comma(rest), year_digits, year_digits) is some((_, end)) { return end }
  if needs_year { none } else { rest }
}

fn after_month(text: Str) -> Str? { (try after_word(text, months)).trim_prefix(".") }

fn after_day(text: Str) -> Str? {
  (day, rest) = try read_number(text, 1, 2)

  // In "Theresa May 10:30", the 10 is an hour.
  if not (1 <= day <= 31) or after_sixtieths(rest, ":") is not none { return none }
  after_word(rest, ordinal_endings) else rest
}

fn after_cjk_date(text: Str) -> Str? {
  month = try after_any((try read_number(text, 4, 4)).1, ["年", "년"])
  day = try after_any((try read_number(skip_space(month), 1, 2)).1, ["月", "월"])
  after_any((try read_number(skip_space(day), 1, 2)).1, ["日", "일"])
}

// Skips what stands between a date and its time.
fn skip_at(text: Str) -> Str {
  rest = skip_comma(text)
  text.strip_prefix("T") else skip_space(after_word(rest, words_for_at) else rest)
}

// Returns true for what may stand between a stamp and a name.
pub fn is_link(c: Char) -> Bool {
  blanks.is_blank(c) or c is ']' | ')' | ':' | ',' | '|' | '-' | '–' | '—' | '•' | '·'
}

fn skip_punctuation(text: Str) -> Str {
  unicode.split_prefix_where(
    text,
    c => is_link(c) or c is '[' | '(' | '<' | '>' | '*' | '#' | '@',
  ).1
}

fn skip_comma(text: Str) -> Str { skip_space(after_any(text, [",", "،"]) else text) }

// Skips at most one space, as a wider gap separates fields.
fn skip_space(text: Str) -> Str {
  var rest = text
  if rest.next_char() is some(' ' | '\u{a0}' | '\u{202f}') { rest } else { text }
}

// Reads a whole run of digits in any script, if it has from `fewest` to `most` of them.
fn read_number(text: Str, fewest: Int, most: Int) -> (Int, Str)? {
  var rest = text, value = 0, count = 0
  loop {
    var ahead = rest
    c = ahead.next_char() else break
    digit = unicode.digit_value(c) else break
    if count == most { return none }
    value = try (try value.checked_mul(10)).checked_add(digit)
    count += 1
    rest = ahead
  }

  if count >= fewest { (value, skip_direction_mark(rest)) } else { none }
}

// Right-to-left exports put a direction mark after each number. Taking just one keeps a stamp
// short, which matters because a divider's day is copied into every turn below it.
fn skip_direction_mark(text: Str) -> Str { text.trim_prefix("\u{200f}") }

// Reads one of `words` in either case, unless it's only the start of a longer word.
fn after_word(text: Str, words: [Text]) -> Str? {
  from text

  first = (try text.get(0)).lower_ascii()

  // Most stamps start with a digit, and no word does.
  if first.is_digit() { return none }
  for word in words {
    if word.get(0) != first or not text.first_bytes(word.size).equals_no_case_ascii(word) {
      continue
    }

    rest = text.last_bytes(text.size - word.size)
    if not (blanks.first_char(rest) is some(c) and unicode.is_letter(c)) { return rest }
  }

  none
}

fn after_any(text: Str, prefixes: [Text]) -> Str? {
  from text

  for prefix in prefixes {
    if text.strip_prefix(prefix) is some(rest) { return rest }
  }

  none
}
