test "numbers are alike if only their letters and digits are the same" {
  for number in [
    "inv-7", "INV 7", "INV7", "#INV.7", "I_N_V/7!", "(ＩＮＶ)⁷", "INV\u{200b}7", "INV\u{2bc}7",
    "INV\u{203e}7", "INV\u{3164}7", "#\u{fe0f}\u{20e3}INV$7",
  ] {
    expect alike_key(number) == alike_key("INV-7")
  }

  expect alike_key("7-11") == alike_key("71-1")
  expect alike_key("É-7") == alike_key("e\u{301}7")
  expect alike_key("#") == alike_key("--")
}

test "another letter or digit makes another number" {
  for (one, other) in [
    ("INV-7", "INV-007"), ("INV-7", "INV-70"), ("A-7", "\u{410}-7"), ("e7", "é7"), ("甲7", "乙7"),
    ("二〇", "二"), ("कि7", "का7"),
  ] {
    expect alike_key(one) != alike_key(other)
  }
}

test "the shortcut for ASCII gives the same key" (bytes: List<u8>) {
  number = bytes.map(byte => byte % 128).utf8_lossy()
  expect alike_key(number) == alike_key("{number}\u{200b}")
}
