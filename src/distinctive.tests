import ./order { Usage, WordOrder }

fn listed(texts: [Str], groups: [List<Size>]) -> List<Text> {
  var order = WordOrder.new()
  for word in order.unranked_words(Usage.of(texts)) { order.add(word) }
  sets = texts.map(text => order.word_set(text) else panic("every word was ranked"))
  by_response(order.words, sets, groups)
    .map(ranks => ranks.map(rank => order.words[rank][..]).join(" "))
}

test "in a campaign, the distinctive words are what a writer added" {
  letters = ["save the park", "save the park for my dog", "save the old park", "save park"]
  expect listed(letters, [[0, 1, 2, 3]]) == ["", "dog for my", "old", ""]
}

test "a word that exactly half of a group uses is distinctive" {
  expect listed(["no sir", "no sir", "no", "no"], [[0, 1, 2, 3]]) == ["sir", "sir", "", ""]
  expect listed(["no sir", "no sir", "no"], [[0, 1, 2]]) == ["", "", ""]
}

test "a response by itself has all of its words, rarest first" {
  expect listed(["a b zoo", "a b", "a", ""], [[0], [1], [2], [3]]) == ["zoo b a", "b a", "a", ""]
}
