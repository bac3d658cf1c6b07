fn stripped(line: Str) -> Text { strip(line).text }

test stripped {
  " <i> a <b>b</b></i> <u>c</u> \r\n"       => "a b c"
  "<c.red.big>a</c> <font color=\"#fff\">b" => "a b"
  "a<00:04.500> b<00:00:05,000></font></v>" => "a b"
  "Q&amp;A &lt;i&gt; &#233;&#xE9;&#128512;" => "Q&A <i> éé😀"
  "&amp;lt; &#38;amp; &am<i>p; &&lt;"       => "&lt; &amp; &amp; &<"
  "1 < 2 <i>and</i> 3 > 2"                  => "1 < 2 and 3 > 2"
}

test "everything else stays" {
  line = each(
    "<laughs> <br> <big> <video> <ruby>a</ruby> <I> <> </> <i",
    "a <b and c> d <5> <1:2>",
    "&nbsp; &quot; &AMP; &amp &#; &#x; &#233 &#2a; &#-1; &",
    "&#0; &#55296; &#1114112; &#4294967529; &#99999999999999999999999;",
    "\{\\an8}two  spaces",
  )
  expect strip(line) == Plain { text: line }
}

test "a voice tag that starts a line gives its name" {
  tag = each("<v Ann Lee>", "<v.loud.first Ann Lee>", " <i><v\tAnn Lee > ", "<v Ann&#32;Lee>")
  expect strip("{tag}hi</v>") == Plain { text: "hi", voice: "Ann Lee" }
  expect strip("<v A &gt; B &amp;amp; C>").voice == "A > B &amp; C"
  expect strip(each("<v>hi", "<v >hi", "<v.loud>hi")) == Plain { text: "hi" }
  expect strip("&lt;v Ann&gt;hi") == Plain { text: "<v Ann>hi" }
}

test "any other voice tag is noted" {
  expect strip("<v Ann>a</v> <v Bob>b")
    == Plain { text: "a b", voice: "Ann", has_other_voice: true }
  expect strip("<v Ann><v Bob>b") == Plain { text: "b", voice: "Ann", has_other_voice: true }
  expect strip("a <v Bob>b") == Plain { text: "a b", has_other_voice: true }
  expect strip("<v Bob b</v>") == Plain { text: "<v Bob b", has_other_voice: true }
}

test "escaped text is read back" (text: Text, uses_numbers: Bool) {
  escaped = if uses_numbers {
    text.char_list().map(c => if c == '\u{0}' { "{c}" } else { "&#{Int(c)};" }).join("")
  } else {
    text.replace("&", "&amp;").replace("<", "&lt;").replace(">", "&gt;")
  }

  expect strip("<v Ann>{escaped}</v>") == Plain { text: blanks.trim(text), voice: "Ann" }
}
