import ./campaign_model

const library = "Keep our library open. We do not want a van."

fn added(text: Str, letter: Str = library) -> (Int, Text) {
  own = of(text, wording_of(letter))
  (own.word_count, own.printed())
}

test "the letter's sentences are left out, however they're typed, ordered or repeated" {
  expect added("WE do not\r\nwant a van!  Keep our library, open? Keep our library open") == (0, "")
}

test "any change to a sentence's words makes it the writer's own" {
  for changed in [
    "We do want a van.",
    "We do not not want a van.",
    "Do we not want a van.",
    "Keep our library.",
    "Keep our library open we do not want a van.",
  ] {
    expect added("Keep our library open. {changed}").1 == changed
  }
}

test "own sentences in a row are one passage, as written" {
  expect added("\u{a0} Hi.\n\nNo,  no!\u{3000}Keep our library open. We do not want a van. Jo\n")
    == (4, "Hi.\n\nNo,  no! [...] Jo")
}

test "a sentence with no words is the writer's own, unless the letter has one like it" {
  expect added("Keep our library open. 👎") == (0, "👎")
  expect added("Keep our library open. 🙂") == (0, "🙂")
  expect added("Keep our library open. 👎", letter: "Keep our library open. . .") == (0, "👎")
  expect added("Keep our library open. 🙂", letter: "Keep our library open. . .") == (0, "")
  expect added(" \n") == (0, "")
}

test "changing any sign, in any surroundings, has the effect that it has in a plain model" {
  choices = "☐☑☒✓✔✗✘✅❌👍👎+-–−—±%🙂 ".char_list()
  left = each("", "a", "9", "a ", "%", "£", "-", "☑", "a\u{200b}", " \u{200b}")
  right = each("", "b", "5", " 5", "£", "%", "-5", "☐", "\u{200b}5", "\u{fe0f}£")
  for sign in choices {
    for other in choices {
      (text, letter) = ("{left}{sign}{right}", "{left}{other}{right}")
      expect added(text, letter).1 == campaign_model.own_text(text, letter)
    }
  }
}

// No two words can run together.
table Piece | spelling: Str {
  word      | " a "
  figure    | "5 "
  range     | " 9-"
  pound     | "£"
  plus      | "+"
  minus     | "−"
  ticked    | "☑"
  unticked  | "☐"
  smile     | "🙂"
  invisible | "\u{200b}"
  stop      | ". "
}

test "moving, repeating or dropping any part of a letter gives a plain model's own text" (
  pieces: List<Piece>,
) {
  parts = pieces.map(piece => piece.spelling)
  letter = parts.join("")
  for at, changed in parts {
    (left, right) = (parts[..at].join(""), parts[at + 1..].join(""))
    for text in [changed + left + right, left + changed + changed + right, left + right] {
      expect added(text, letter).1 == campaign_model.own_text(text, letter)
    }
  }
}
