// Brings the index up to date with the responses, a batch at a time.
import parallel
import ./index { Index }
import ./order { WordOrder }
import ./store { Indexed, Writer }

pub type Count = Int where it >= 1

// Starts where the last run stopped, and commits each batch before it begins the next.
pub fn run(edit writer: Writer, batch_size: Count, max_batches: Count?) {
  start = writer.manifest.index
  if writer.manifest.waiting() == 0 { return }

  responses = writer.at_start.responses()
  waiting = responses[start.joined..].map(response => response.text[..])
  stored = writer.at_start.indexed()
  var index = Index.new(start.threshold)
  for set in stored.sets { index.add(set) }

  // The first batch commits the new words of all that's waiting. So a run that resumes finds none,
  // and the order doesn't depend on where the batches end.
  var order = WordOrder.new()
  for word in stored.words { order.add(word) }
  var new_words = order.unranked_words(waiting)
  for word in new_words { order.add(word) }

  var batches = 0
  for texts in waiting.chunks(batch_size) {
    sets = parallel.map(texts, text => order.word_set(text) else panic("every word was ranked"))
    first = index.sets.size
    for set in sets { index.add(set) }
    matches = parallel.filled_by(sets.size, offset => index.matches(first + offset))
    writer.commit_batch(Indexed { words: replace(edit new_words, []), sets }, matches)

    batches += 1
    if batches == max_batches { break }
  }
}
