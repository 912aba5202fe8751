const library = "Keep our library open. We do not want a van."

fn added(text: Str, letter: Str = library) -> (Int, Text) {
  own = of(text, wording_of(letter))
  (own.word_count, own.printed())
}

test "the letter's sentences are left out, however they're typed, ordered or repeated" {
  expect added("WE do not\r\nwant a van!  Keep our library, open? Keep our library open") == (0, "")
}

test "any change to a sentence's words makes it the writer's own" {
  for changed in [
    "We do want a van.",
    "We do not not want a van.",
    "Do we not want a van.",
    "Keep our library.",
    "Keep our library open we do not want a van.",
  ] {
    expect added("Keep our library open. {changed}").1 == changed
  }
}

test "own sentences in a row are one passage, as written" {
  expect added("\u{a0} Hi.\n\nNo,  no!\u{3000}Keep our library open. We do not want a van. Jo\n")
    == (4, "Hi.\n\nNo,  no! [...] Jo")
}

test "a sentence with no words is the writer's own, unless the letter has one too" {
  expect added("Keep our library open. 👎") == (0, "👎")
  expect added("Keep our library open. 👎", letter: "Keep our library open. . .") == (0, "")
  expect added(" \n") == (0, "")
}
