import ./order { index_of }

// With so few words, two lists of them are often the same set.
type Word = bus | fare | late

fn as_responses(texts: [List<Word>]) -> List<Response> {
  texts.map(words => Response { id: "r", text: words.map(word => "{word.name}").join(" ") })
}

test "an index is refused just when a response's words have changed" (
  texts: List<List<Word>>,
  position: u8,
  changed: List<Word>,
  waiting: List<List<Word>>,
) {
  joined = as_responses(texts)
  stored = index_of(joined.map(response => response.text[..]))
  expect index(as_responses(texts + waiting), stored).words == stored.words
  if texts.is_empty() { return }

  at = Int(position) % texts.size
  var now = copy texts
  now[at] = changed
  if Set.of(changed) == Set.of(texts[at]) {
    expect index(as_responses(now), stored).words == stored.words
  } else {
    expect index(as_responses(now), stored) fails _
  }
}

test "an index that has a word in its order twice is refused" {
  expect index([], Indexed { words: ["bus", "bus"], sets: [] }) fails _
}
