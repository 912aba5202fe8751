// Checks a stored index against the texts that it was made from.
//
// An index keeps each response's words as they were split when it was joined. Another version of
// this program, or of Unicode, may split them differently, and no checksum would show that.
import error
import parallel
import ./exhaustive { is_index_of }
import ./order { WordOrder }
import ./response { Response }
import ./store { Indexed }

// Returns the index's word order, or fails if any set isn't what its text would give now.
pub fn index(responses: [Response], stored: Indexed) -> WordOrder {
  require stored.sets.size <= responses.size
  claim if succeeds {
    result.words == stored.words and is_index_of(responses, stored.words, stored.sets)
  }

  var order = WordOrder.new()
  order.add_all(stored.words)
  agreed = parallel.filled_by(stored.sets.size, at => {
    order.word_set(responses[at].text) == stored.sets[at]
  })

  if order.words != stored.words or agreed.has(false) {
    fail error.other("the index doesn't match how this version splits words, so run `akin reindex`")
  }

  order
}
