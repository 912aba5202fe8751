import ./order { Usage }

// With so few words, two lists of them are often the same set.
type Word = bus | fare | late

fn as_responses(texts: [List<Word>]) -> List<Response> {
  texts.map(words => Response { id: "r", text: words.map(word => "{word.name}").join(" ") })
}

fn index_of(responses: [Response]) -> Indexed {
  var order = WordOrder.new()
  order.add_all(order.unranked_words(Usage.of(responses.map(response => response.text[..]))))
  sets = responses.map(response => order.word_set(response.text) else panic("they were ranked"))
  Indexed { words: order.words, sets }
}

test "an index is refused just when a response's words have changed" (
  texts: List<List<Word>>,
  position: u8,
  changed: List<Word>,
  waiting: List<List<Word>>,
) {
  stored = index_of(as_responses(texts))
  expect index(as_responses(texts + waiting), stored).words == stored.words
  if texts.is_empty() { return }

  at = Int(position) % texts.size
  var now = copy texts
  now[at] = changed
  if Set.of(changed) == Set.of(texts[at]) {
    expect index(as_responses(now), stored).words == stored.words
  } else {
    expect index(as_responses(now), stored) fails _
  }
}

test "an index that has a word in its order twice is refused" {
  expect index([], Indexed { words: ["bus", "bus"], sets: [] }) fails _
}
