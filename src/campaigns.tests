// Returns the campaign's name, and how many phrases the text shares with it.
fn found(stored: [(Str, Str)], text: Str, share: Percent = 50) -> Text {
  campaigns = Campaigns.new(Map.of(stored, ((name, letter)) => (Text(name), Text(letter))))
  membership = campaigns.find(text, share) else return "none"
  "{campaigns.all[membership.campaign].name} {membership.shared}"
}

test "a response carries a letter from exactly the share up, however much else it says" {
  expect found([("x", "a b c d e f")], "p q r s A, b. C\nd t u v w") == "x 2"
  expect found([("x", "a b c d e f")], "a b c d", share: 51) == "none"
  expect found([("x", "a b c d e")], "a b c", share: 33) == "x 1"
  expect found([("x", "a b c d e")], "a b c", share: 34) == "none"
}

test "a phrase counts once, and only with its words in order" {
  expect found([("x", "a b c a b c a b c")], "a b c a", share: 66) == "x 2"
  expect found([("x", "a b c d e f")], "a b c a b c a b c") == "none"
  expect found([("x", "a b c")], "c b a, ab c, a bc", share: 1) == "none"
}

test "the most phrases win, then the shorter letter, and then the first name" {
  expect found([("short", "a b c"), ("long", "a b c d e")], "a b c d") == "long 2"
  expect found([("long", "a b c d"), ("short", "a b c")], "a b c") == "short 1"
  expect found([("a", "a b c"), ("Z", "a b c"), ("é", "a b c")], "a b c") == "Z 1"
  expect found([("😀", "a b c"), ("ｚ", "a b c")], "a b c") == "ｚ 1"
}

test "a letter that isn't carried never wins" {
  expect found([("short", "a b c"), ("long", "a b c d e f g")], "a b c d") == "short 1"
}

// An upgrade that splits words differently could leave a stored letter like this.
test "a letter with no phrases has no responses" { expect found([("x", "a b")], "a b") == "none" }
