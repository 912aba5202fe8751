fn listed(text: Str) -> Text { of(text).keys().join(" ") }

test "case, punctuation and repeats make no difference" {
  expect listed("Save the library. SAVE it, by 2028!") == "save the library it by 2028"
  expect listed("well-used\r\n\troads") == "well used roads"
  expect listed(" ... ") == ""
}

test "the words in order keep their repeats" {
  expect in_order("No, no. We're NOT 图图!").join(" ") == "no no we're not 图 图"
}

test "the words in order are the same words" (text: Text) {
  expect Set.of(in_order(text)).keys() == of(text).keys()
}

test "an apostrophe counts only inside a word" {
  expect listed("We’re sure we're, 'quoted' pupils' a''b") == "we're sure quoted pupils a b"
  expect listed("don´t don`t donʼt") == "don't"
}

test "the way that a word was encoded makes no difference" {
  expect listed("Café cafe\u{301} CAFÉ cafe") == "café cafe"
  expect listed("Straße STRASSE ﬁne ｆｉｎｅ") == "strasse fine"
  expect listed("li\u{ad}brary one\u{a0}two\u{200b}three") == "library one two three"
}

test "other scripts have words too" {
  expect listed("नमस्ते दुनिया") == "नमस्ते दुनिया"
  expect listed("图书馆abc图") == "图 书 馆 abc"
}

test "an accent counts only on a letter" {
  expect listed("x\u{302}\u{323}y \u{302}z a'\u{302}b") == "x\u{323}\u{302}y z a b"
}

test "a trademark or a fraction makes up no word" {
  expect listed("Blue Badge™ for 1½ hours") == "blue badge for 1 2 hours"
  expect listed("Dial℠Ride 2¾miles CO₂") == "dial ride 2 3 4 miles co2"
}

test "an emoji isn't a word" { expect listed("❤\u{fe0f} yes👍") == "yes" }

test "a text's words are the words of its parts" (first: Text, second: Text) {
  expect of("{first} . {second}") == of(first).union(of(second))
}

test "an apostrophe that's encoded another way is still one" {
  expect listed("\u{149} ʼn 'n") == "n"
  expect listed("don\u{1fef}t don\u{1ffd}t don\u{ff40}t") == "don't"
}

test "no character's other encodings or cases give other words" {
  for code in 0..0x20000 {
    c = Char.of(u32(code)) else continue
    text = "a{c}b"
    var others: List<Text> = [unicode.nfd(text), unicode.lower(text)]
    decomposed = if set_apart(c) is some(reading) { "a{reading}b" } else { unicode.nfkd(text) }

    // A lone acute accent is typed as an apostrophe, but it decomposes to a space and a mark.
    if c is not '´' | '\u{1ffd}' { others.push(decomposed) }

    // The capital of Turkish ı is I, which is also the capital of i.
    if c != 'ı' { others.push(unicode.upper(text)) }
    for other in others {
      if other != text { expect listed(other) == listed(text) }
    }
  }
}

// Returns how a trademark or a fraction should be read. Unicode's tables say what's a fraction.
fn set_apart(c: Char) -> Text? {
  if c is '™' | '℠' { return "®" }
  spelling = unicode.nfkd("{c}")
  if c != '\u{2044}' and spelling.contains("\u{2044}") {
    " {spelling.replace("\u{2044}", "/")} "
  } else {
    none
  }
}

test "no trademark or fraction joins up with what's beside it" {
  neighbors = ["", "a", "1", "a'", "'s", "\u{302}", "₂", "½"]
  for code in 0..0x20000 {
    c = Char.of(u32(code)) else continue
    reading = set_apart(c) else continue
    for left in neighbors {
      for right in neighbors {
        expect listed("{left}{c}{right}") == listed("{left}{reading}{right}")
      }
    }
  }
}

fn has_writing(text: Str) -> Bool {
  text.chars.any(c => {
    unicode.is_letter(c) or unicode.is_digit(c) or unicode.script(c) is :han | :hiragana
  })
}

test "a sign that spells no letter or digit is never a word, or the start of one" {
  for code in 0..0x20000 {
    c = Char.of(u32(code)) else continue
    if unicode.is_punctuation_or_symbol(c) and not has_writing(unicode.nfkd("{c}")) {
      expect listed("{c} {c}a b{c}") == "a b"
    }
  }
}

table Piece  | spelling: Str {
  letter     | "x"
  chinese    | "图"
  accent     | "\u{302}"
  vowel_sign | "\u{93e}"
  apostrophe | "'"
  space      | " "
  emoji      | "👍"
  overline   | "¯"
}

test "every word starts with a letter or a digit" (pieces: List<Piece>) {
  for word in of(pieces.map(piece => piece.spelling).join("")) {
    expect word.starts_with("x") or word == "图"
  }
}
