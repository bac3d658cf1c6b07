// The times that speech-to-text and meeting tools write, as types that tests can draw.

type Sixtieths = Int where 0 <= it < 60
type TwoDigits = Int where 0 <= it < 100

type Precision =
  | minutes(fraction: u64?)
  | hours(Sixtieths, fraction: u64?)
  | frames(Sixtieths, frame: TwoDigits)

pub data Offset { first: TwoDigits, second: Sixtieths, precision: Precision, is_padded: Bool }

pub fn Offset.text(self) -> Text {
  ending = match @precision {
    :minutes(fraction) => fraction_text(fraction)
    :hours(seconds, fraction) => ":{seconds.zero_pad(2)}{fraction_text(fraction)}"
    :frames(seconds, frame) => ":{seconds.zero_pad(2)}:{frame.zero_pad(2)}"
  }

  "{@first.zero_pad(if @is_padded { 2 } else { 1 })}:{@second.zero_pad(2)}{ending}"
}

fn fraction_text(fraction: u64?) -> Text {
  if fraction is some(digits) { ".{digits}" } else { "" }
}

table Joint | mark: Str {
  arrow     | "-->"
  hyphen    | "-"
  dash      | "–"
}

pub data Time { start: Offset, end: Offset?, joint: Joint, spaces: (Bool, Bool) }

// Only a time that's in brackets has its end.
pub fn Time.in_brackets(self) -> Text {
  end = @end else return @start.text()
  "{@start.text()}{space(@spaces.0)}{@joint.mark}{space(@spaces.1)}{end.text()}"
}

fn space(is_there: Bool) -> Text {
  if is_there { " " } else { "" }
}
