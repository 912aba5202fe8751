// Gives each sign after the number of words that come before it.
fn listed(text: Str) -> Text {
  in_order(text).map(sign => "{sign.words_before}{sign.symbol}").join(" ")
}

test "a sign has its place among the words" {
  expect listed("☑Yes, we're sure☐No 👍🏽👍 by +5% or –€2") == "0☑ 3☐ 4👍 4👍 5+ 7-"
}

test "a hyphen, a dash or a bullet isn't a minus" {
  expect listed("- 5 well-used, 9-5, £5–£10, 9 - 5, A+1, 18+, —5, ±5, -") == ""
}

test "letters, digits and currency signs are those of any script, however they're encoded" {
  for left in ["é", "e\u{301}", "की", "图", "٥", "５", "CO₂", "1½", "Ⅳ"] {
    expect listed("{left}-5") == ""
  }

  for right in ["٥", "５", "½", "$", "￥", "₨", "﷼"] { expect listed("-{right}") == "0-" }
  expect listed("＋５ ﹢5 ⁺5 ₊5") == "0+ 1+ 2+ 3+"
  expect listed("－５ ﹣5 ⁻5 ₋5") == "0- 1- 2- 3-"
}

test "no invisible character makes or hides a sign" {
  for code in 0..0xf0000 {
    c = Char.of(u32(code)) else continue
    if unicode.is_default_ignorable(c) { expect listed("{c}-{c}5{c}-{c}9 {c}☑{c}") == "0- 2☑" }
  }
}

test "the words before a sign are counted as they are in the whole text" (parts: List<Text>) {
  text = parts.join("☑") + "☐"
  expect in_order(text).last()?.words_before == words.in_order(text).size
}
