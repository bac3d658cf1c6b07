test "proper names" {
  expect look(each("Q", "I", "MR. SMITH", "THE COURT", "SPEAKER_01", "ANN [laughing]")) == :capitals
  expect look(
    each(
      "Ann",
      "Dr. Ann Lee",
      "Lee, Ann",
      "Speaker 2",
      "Ludwig van Beethoven",
      "Audience member",
      "Will",
      "He Wei",
      "Élodie",
      "张三",
      "+1 (555) 010-0100",
      "Ann (on the phone)",
      "~ Ann",
      "🌸",
    )
  ) == :capitalized
}

test "names that need more evidence" {
  expect look(each("ann", "ann_lee", "night nurse")) == :lower_case
  expect look(each("Night nurse", "Two things")) == :phrase
}

test "text that only comes before a colon" {
  expect look(
    each(
      "Note",
      "PS",
      "Step 2",
      "And then he said",
      "Here’s the thing",
      "I thought",
      "laughs",
      "12",
      "Really? Ann",
      "Ann (00:01)",
      "1/5/21, 9:41 - Ann",
      "One Two Three Four Five Six Seven",
      "他昨天下午跟我们大家说了这样一句话",
      "...",
    )
  ) == :prose

  expect look("Ann changed the subject to \"Plan") == :event
}

test "a rank is dropped, and a country code isn't" {
  expect without_rank(each("@ann", "+ann", "ann")) == "ann"
  expect without_rank("+44 20") == "+44 20"
}

test "a key ignores case, spacing and encoding, but not accents" {
  expect key("JOSE\u{301}\u{a0} Lee") == key("José Lee")
  expect key("Jose Lee") != key("José Lee")
}
