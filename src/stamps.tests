fn expect_stamp(written: Str, form: Form) {
  for rest in ["", "] Ann", " - Ann: hi", " Amy: hi", ": hi", "\tAnn"] {
    line = "{written}{rest}"
    stamp = read(line) else panic("no stamp in {line}")
    expect (stamp.text, stamp.form, stamp.rest) == (written, form, rest)
  }
}

test "times" {
  expect_stamp(
    each(
      "0:03",
      "21:41",
      "105:09",
      "01:02:03",
      "00:00:01.250",
      "00:04.5",
      "00:04.500000000000001",
      "00:00:04:75",
      "9:41 PM",
      "9:41pm",
      "9:41\u{202f}AM",
      "9:41 p. m.",
      "下午9:41",
      "오후 9:41",
      "21:41 UTC",
      "٩:٤١ م",
    ),
    :time,
  )
}

test "dates" {
  expect_stamp(
    each(
      "2021-01-05",
      "1/5/21",
      "05.01.2021",
      "2021. 1. 5.",
      "31/12",
      "January 5th, 2021",
      "Jan. 5",
      "5 Jan 2021",
      "5th of May",
      "05-Jan-21",
      "Tuesday, January 5",
      "Tue Jan 05 2021",
      "2021/01/05(Tue)",
      "2021.01.05 Tuesday",
      "2021年1月5日",
      "Monday",
      "Yesterday",
    ),
    :date,
  )
}

test "dates with times" {
  expect_stamp(
    each(
      "12/31/20, 9:41 PM",
      "31.12.2020 klo 21.41",
      "31/12/2020 à 21:41",
      "2021-01-05T21:41:05Z",
      "2021-01-05 21:41:05+01:00",
      "Today at 9:41 PM",
      "21:41, 31/12/2020",
      "Jan 5 21:41",
      "2021. 1. 5. 오후 9:41",
      "٥\u{200f}/١\u{200f}/٢٠٢١، ٩:٤١ م",
    ),
    :date_and_time,
  )
}

test "numbers and words that aren't stamps" {
  expect read(
    each("", "3", "3:1", "1:75", "1234:00", "3.14", "10-12", "Sun", "May 10:30", "Mondays")
  ) is none
}

test "what follows a time isn't always a fraction or a frame" {
  (time, rest) = each(("9:41", ",5"), ("9:41", ". Ann"), ("0:00:04", ":1"), ("0:00:04", ":100"))
  expect read("{time}{rest}")?.rest == rest
}

test "a span joins two times" {
  span = each("9:41 AM – 9:45 AM", "1/5/21, 9:41 - 9:45", "00:00:00,000  -->  00:00:04,000")
  expect read(span, :in_brackets)?.text == span and read(span)?.text != span

  (start, rest) = each(("9:41", " - Ann"), ("9:41", " - May 5"), ("9:41", " -- 9:45"))
  expect read("{start}{rest}", :in_brackets)?.rest == rest
}

test "PM is a name after an hour that a 12-hour clock doesn't have" {
  expect read("13:05 PM: hi")?.rest == " PM: hi"
}

test "three numbers are a date just if they can be a year, a month and a day" {
  numbers = [0, 1, 12, 13, 31, 32, 99, 555, 2021]
  (a, b, c, separator) = (each(numbers), each(numbers), each(numbers), each("/", "-", "."))

  // The year comes first or last, and the month and the day in either order.
  is_date =
    [(a, b), (b, a), (b, c), (c, b)].any(((month, day)) => 1 <= month <= 12 and 1 <= day <= 31)
  expect (read("{a}{separator}{b}{separator}{c}")?.rest == "") == is_date
}
