const timing = "00:01.000 --> 00:02.000"

// Takes lines that slashes part, in which T stands for a timing line.
fn lines_of(sketch: Str) -> List<Str> {
  sketch.split('/').map(line => if line == "T" { timing[..] } else { line })
}

// Gives each line of words its cue's first line, marks a stray line with ?, and any other with -.
fn roles(sketch: Str) -> Text {
  read(lines_of(sketch))
    .map(role => {
      place = if role.cue is some(cue) { "{cue.first_line}" } else { "-" }
      if role.is_stray { "{place}?" } else { place }
    })
    .join(" ")
}

test "timing lines" {
  time = each("00:04", "00:04.500", "00:04,5", "00:00:04,500", "100:00:04.500", "0:0:3.12")
  arrow = each(" --> ", "-->", "\t-->  ")
  ending = each("", " \r\n", " align:start line:10%,end", "  X1:40 X2:600 Y1:20 Y2:50")
  expect read_timing("\u{feff}0:01{arrow}{time}{ending}") == ("0:01", time)
  expect read_timing("{time}{arrow}0:01{ending}") == (time, "0:01")
}

test "lines that only resemble one" {
  expect not is_timing(each("", "-->", "00:01.000 -->", "00:01.000 - 00:02.000", "[{timing}]"))
  expect not is_timing("{each("1", "1:2", "1.5", "0:01.", "0:01.5.5", "0:00:04:12")} --> 0:09")
  expect not is_timing(timing + each(" Ann: hi", " Ann:hi", " hi", "a:b", " https://a.example"))
  expect not is_timing("0:01.{"0".repeat(60)} --> 0:09")
}

test "how subtitles open" {
  start = each("", "\u{feff}/", " //")
  expect are_subtitles(lines_of(start + each("WEBVTT", "\u{feff}WEBVTT - a talk/hi", "T", "12/T")))
  expect not are_subtitles(lines_of(start + each("", "WEBVTTs", "1", "1//T", "a/T", "hi//1/T")))
}

test roles {
  "1/T/a/b//2/T/c"               => "- - 0 0 - - - 5"
  "T/a/T/T/b"                    => "- 0 - - 3"
  "T/a/2/T/b"                    => "- 0 0 - 3"
  "T/a//b/T/c"                   => "- 0 - 0? - 4"
  "T//NOTE a/b"                  => "- - 0? 0?"
  "WEBVTT/T/a"                   => "- - 1"
  "WEBVTT/Kind: a//b//c/T/d"     => "- - - -? - - - 5"
  "WEBVTT//T/T/a"                => "- - - - 3"
  "WEBVTT//STYLE/a//REGION/b"    => "- - - - - - -"
  "WEBVTT//T/NOTE a//NOTE/b//c"  => "- - - 2 - - - - 2?"
  "WEBVTT//T//NOTES//STYLE wins" => "- - - - 2? - 2?"
  "WEBVTT//NOTE/a/T/b"           => "- - - - - 4"
}
