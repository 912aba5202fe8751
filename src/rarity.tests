fn keys_of(joined: [List<Rank>], waiting: [Str]) -> List<SearchKey> {
  sets = joined.map(ranks => WordSet.of(ranks))
  Rarity.of(["the", "park", "zoo", "footer"], sets, Usage.of(waiting)).keys
}

test "while the word order is true to the responses, each word's key is its rank" {
  expect keys_of([[0, 1], [0, 2]], ["the footer"]) == [0, 1, 2, 3]
}

test "a word that has become common comes first, whether its users are joined or waiting" {
  expect keys_of([[0, 1], [0, 2]], ["footer", "footer", "footer"]) == [1, 2, 3, 0]
  expect keys_of([[0, 1], [0, 2], [3], [3]], ["footer"]) == [1, 2, 3, 0]
}
