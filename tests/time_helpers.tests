// The times that speech-to-text and meeting tools write, and the words that may follow them, as
// types that tests can draw. There are no tests here.

type Sixtieths = Int where 0 <= it < 60
type TwoDigits = Int where 0 <= it < 100

type Precision =
  | minutes(fraction: u64?)
  | hours(Sixtieths, fraction: u64?)
  | frames(Sixtieths, frame: TwoDigits)

pub data Offset { first: TwoDigits, second: Sixtieths, precision: Precision, is_padded: Bool }

pub fn Offset.text(self) -> Text {
  ending = match @precision {
    :minutes(fraction) => fraction_text(fraction)
    :hours(seconds, fraction) => ":{seconds.zero_pad(2)}{fraction_text(fraction)}"
    :frames(seconds, frame) => ":{seconds.zero_pad(2)}:{frame.zero_pad(2)}"
  }

  "{@first.zero_pad(if @is_padded { 2 } else { 1 })}:{@second.zero_pad(2)}{ending}"
}

fn fraction_text(fraction: u64?) -> Text {
  if fraction is some(digits) { ".{digits}" } else { "" }
}

table Joint | mark: Str {
  arrow     | "-->"
  hyphen    | "-"
  dash      | "–"
}

pub data Time { start: Offset, end: Offset?, joint: Joint, spaces: (Bool, Bool) }

// Only a time that's in brackets has its end.
pub fn Time.in_brackets(self) -> Text {
  end = @end else return @start.text()
  "{@start.text()}{space(@spaces.0)}{@joint.mark}{space(@spaces.1)}{end.text()}"
}

fn space(is_there: Bool) -> Text {
  if is_there { " " } else { "" }
}

type Hour = Int where 1 <= it <= 12

table DayHalf | written: Str {
  morning     | " AM"
  afternoon   | " pm"
  attached    | "PM"
  dotted      | " a.m."
  unmarked    | ""
}

// A time that needs no brackets.
pub type Timestamp = offset(Offset) | clock(Hour, Sixtieths, DayHalf, has_date: Bool)

pub fn Timestamp.text(self) -> Text {
  match self {
    :offset(offset) => offset.text()
    :clock(hour, minute, half, has_date) =>
      "{if has_date { "1/5/21 " } else { "" }}{hour}:{minute.zero_pad(2)}{half.written}"
  }
}

// Each of these starts as some part of a date or a time does.
table Lookalike | written: Str {
  verb          | "Am"
  name          | "Amy"
  adjective     | "AMAZING"
  time          | "10:30"
  decimal       | "3.5"
  range         | "10-12"
  year          | "2021"
  month         | "May 5"
  weekday       | "Monday"
  letter        | "Z"
}

table Ending | written: Str {
  nothing    | ""
  words      | " of them"
  question   | "?"
  comma      | ", I think."
  dash       | " - or so"
  next_line  | "\nor so"
}

type FirstWord = lookalike(Lookalike) | fraction(TwoDigits, TwoDigits)

pub data Speech { first_word: FirstWord, ending: Ending }

pub fn Speech.text(self) -> Text {
  match @first_word {
    :lookalike(word) => "{word.written}{@ending.written}"
    :fraction(top, bottom) => "{top}/{bottom}{@ending.written}"
  }
}
