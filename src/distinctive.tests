import ./order { index_of }

fn listed(texts: [Str], groups: [List<Size>]) -> List<Text> {
  stored = index_of(texts)
  by_response(stored.words, stored.sets, groups)
    .map(ranks => ranks.map(rank => stored.words[rank][..]).join(" "))
}

test "in a campaign, the distinctive words are what a writer added" {
  letters = ["save the park", "save the park for my dog", "save the old park", "save park"]
  expect listed(letters, [[0, 1, 2, 3]]) == ["", "dog for my", "old", ""]
}

test "a word that exactly half of a group uses is distinctive" {
  expect listed(["no sir", "no sir", "no", "no"], [[0, 1, 2, 3]]) == ["sir", "sir", "", ""]
  expect listed(["no sir", "no sir", "no"], [[0, 1, 2]]) == ["", "", ""]
}

test "a response by itself has all of its words, rarest first" {
  expect listed(["a b zoo", "a b", "a", ""], [[0], [1], [2], [3]]) == ["zoo b a", "b a", "a", ""]
}
