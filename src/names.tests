test "proper names" {
  expect look(each("Q", "I", "MR. SMITH", "THE COURT", "SPEAKER_01", "ANN [laughing]")) == :capitals
  expect look(
    each(
      "Ann",
      "Dr. Ann Lee",
      "Lee, Ann",
      "Speaker 2",
      "Ludwig van Beethoven",
      "Audience member",
      "Will",
      "He Wei",
      "Élodie",
      "张三",
      "+1 (555) 010-0100",
      "Ann (on the phone)",
      "~ Ann",
      "🌸",
    )
  ) == :capitalized
}

test "names that need more evidence" {
  expect look(each("ann", "ann_lee", "night nurse")) == :lower_case
  expect look(each("Night nurse", "Two things")) == :phrase
}

test "text that only comes before a colon" {
  expect look(
    each(
      "Note",
      "PS",
      "Step 2",
      "And then he said",
      "Here’s the thing",
      "I thought",
      "laughs",
      "12",
      "Really? Ann",
      "Ann (00:01)",
      "1/5/21, 9:41 - Ann",
      "One Two Three Four Five Six Seven",
      "他昨天下午跟我们大家说了这样一句话",
      "...",
    )
  ) == :prose

  expect look("Ann changed the subject to \"Plan") == :event
}

test "a rank is dropped, and a country code isn't" {
  expect without_rank(each("@ann", "+ann", "ann")) == "ann"
  expect without_rank("+44 20") == "+44 20"
}

test "a key ignores case, spacing and encoding, but not accents" {
  expect key("JOSE\u{301}\u{a0} Lee") == key("José Lee")
  expect key("Jose Lee") != key("José Lee")
}

test "blanks and hyphens part the words that give initials" {
  expect initials("Anne-Marie Cole") == "A.M.C."
  expect initials("Maria de Souza") == "M.D.S."
  expect initials("Sam O'Neil") == "S.O."
  expect initials("J.R. Smith") == "J.S."
  gap = each(" ", "\t", "\u{a0}", "\u{200e} ", "-", "\u{2010}", "\u{2011}", " - ")
  expect initials("{each("", gap)}mara{gap}Quinn{each("", gap)}") == "M.Q."
}

test "an initial is a capital, with its accents" {
  expect initials(each("Émile Zola", "émile zola", "E\u{301}mile Zola")) == "É.Z."
  expect initials("анна Каренина") == "А.К."

  // No one character has both of these accents.
  expect initials("e\u{323}\u{301}ni Ade") == "\u{1eb8}\u{301}.A."
}

test "some names have no initials" {
  expect initials(each("", " - ", "Mum", " Mum ", "Mum-", "Ann–Lee")) is none
  expect initials(each("Speaker 2", "Ann (host)", "@ann lee", "Ann 张", "张 三", "Henry Ⅷ")) is none
}

test "a header's initials are bare, or have a period after every letter" {
  expect as_initials(each("MQ", "M.Q.")) == initials("Mara Quinn")
  expect as_initials(each("ÉZ", "E\u{301}Z", "É.Z.", "E\u{301}.Z.")) == initials("Émile Zola")
  expect as_initials(
    each("Mq", "mq", "m.q.", "M.Q", "MQ.", "M Q", "M. Q.", "M-Q", "M..Q.", "QM", "M")
  ) != initials("Mara Quinn")
}
