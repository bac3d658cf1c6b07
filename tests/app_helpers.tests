// How different apps write a message, and what may be in one, as types that tests can draw. There
// are no tests here.

import ./helpers { fill }

// A message's first line, and the further lines that it may have.
pub table Opening | words: Str {
  plain           | "hello there"
  colon           | "the answer: no"
  time            | "10:30 suits me"
  link            | "https://a.example/?q=1"
  dash            | "well - maybe"
  aside           | "[laughs] yes"
  date            | "5 May 2021"
}

pub table Sequel | words: Str {
  plain          | "\nand so on"
  paragraph      | "\n\n  indented, after a gap"
  label          | "\nNote: bring a coat"
  story          | "\nAnd then she said: run"
  meeting        | "\nsee you at 10:30"
  aside          | "\n[pause]\nanyway"
  date           | "\nMonday\nor later"
  list           | "\n- eggs: 2"
}

pub table App | template: Str                      | time: Str {
  android     | "TIME - NAME: TEXT"                | "12/31/20, 9:41\u{202f}PM"
  iphone      | "[TIME] NAME: TEXT"                | "31.12.20, 21:41:05"
  irc         | "TIME <NAME> TEXT"                 | "21:41"
  weechat     | "TIME\tNAME\tTEXT"                 | "2021-01-05 21:41:05"
  line        | "TIME\tNAME\tTEXT"                 | "21:41"
  pidgin      | "(TIME) NAME: TEXT"                | "09:41:05 PM"
  zoom        | "TIME From NAME to Everyone: TEXT" | "21:41:05"
  telegram    | "NAME, [TIME]\nTEXT\n"             | "05.01.21 21:41"
  discord     | "NAME — TIME\nTEXT"                | "Today at 9:41 PM"
  teams       | "[TIME] NAME\nTEXT"                | "9:41 AM"
  kakao       | "[NAME] [TIME] TEXT"               | "오후 9:41"
  otter       | "NAME  TIME\nTEXT\n"               | "0:03"
  rev         | "NAME (TIME):\nTEXT\n"             | "00:01:02"
  interview   | "NAME: TEXT"                       | ""
  markdown    | "**NAME:** TEXT\n"                 | ""
  dashed      | "NAME – TEXT"                      | ""
}

pub fn App.message(self, name: Str, words: Str) -> Text { fill(@template, @time, name, words) }
