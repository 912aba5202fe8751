// Brings the index up to date with the responses, a batch at a time.
//
// Words have two numberings here. A WordSet has their ranks in the word order, which are stored and
// never change. A KeySet has their search keys, which follow rarity and last for just one run.
import parallel
import ./exhaustive { are_its_pairs, is_index_of }
import ./order { Usage, WordOrder, is_commonest_first }
import ./rarity { Rarity, compare_as_texts, keys_change_no_overlap }
import ./recheck
import ./response { Response }
import ./search { SearchTable }
import ./similarity { Match, WordSet }
import ./store { Indexed, Snapshot, Writer }

pub type Count = Int where it >= 1

// Starts where the last run stopped, and commits each batch before it begins the next.
pub fn run(edit writer: Writer, at_start: Snapshot, batch_size: Count, max_batches: Count?) {
  // It reads the store as it was when the writer opened it.
  require writer.manifest == at_start.manifest
  proved require writer.added_words.size == 0 and writer.added_sets.size == 0

  // It succeeds only on an index that has each response's words.
  claim if succeeds { store.has_read_a_right_index() }

  // Each commit leaves the index right, and has the pairs of the very next responses.
  claim before Writer.commit_batch(so_far, batch, matches) {
    last Snapshot.responses returned received
      and last Snapshot.indexed returned was
      and is_index_of(
        received,
        was.words + so_far.added_words + batch.words,
        was.sets + so_far.added_sets + batch.sets,
      )
      and every offset, found in matches {
        are_its_pairs(
          so_far.manifest.index.threshold,
          received,
          so_far.manifest.index.joined + offset,
          found,
        )
      }
  }

  // The words that it adds to the order start with the commonest, as counted in all the responses
  // that were waiting.
  claim before Writer.commit_batch(so_far, batch, _) {
    last Snapshot.responses returned received
      and is_commonest_first(
        received[(old writer).manifest.index.joined..].map(response => response.text[..]),
        so_far.added_words + batch.words,
      )
  }

  // It stops only when none are waiting, or at its limit.
  spec total = (old writer).manifest.received
  spec target = if max_batches is some(limit) {
    min((old writer).manifest.index.joined + limit * batch_size, total)
  } else {
    total
  }

  claim if succeeds { writer.manifest.index.joined == target }

  start = writer.manifest.index
  responses = at_start.responses()
  stored = at_start.indexed()
  var order = recheck.index(responses, stored)
  if writer.manifest.waiting() == 0 { return }

  waiting = responses[start.joined..].map(response => response.text[..])
  usage = Usage.of(waiting)

  // The first batch commits the new words of all that's waiting. So a run that resumes finds none,
  // and the order doesn't depend on where the batches end.
  var new_words = order.unranked_words(usage)
  order.add_all(new_words)

  proof exhaustive.an_index_stays_right(responses, stored.words, stored.sets, [], new_words)

  rarity = Rarity.of(order.words, stored.sets, usage)
  var search = SearchTable.new(start.threshold)
  search.add_all(rarity.key_sets(stored.sets))

  var batches = 0
  while search.key_sets.size < responses.size and batches != max_batches {
    invariant if max_batches is some(limit) { batches <= limit }
    invariant search.key_sets.size == start.joined + min(batches * batch_size, waiting.size)
    invariant writer.manifest.index.joined == search.key_sets.size
    invariant writer.manifest.index.threshold == search.threshold
    invariant rarity.are_same_sets(stored.sets + writer.added_sets, search.key_sets)
    invariant order.words == stored.words + writer.added_words + new_words
    invariant is_index_of(responses, order.words, stored.sets + writer.added_sets)

    first = search.key_sets.size
    word_sets = add_next(edit search, order, rarity, responses, batch_size)
    spec all_word_sets = stored.sets + writer.added_sets + word_sets
    proof keys_change_no_overlap(rarity, responses, order.words, all_word_sets, search.key_sets)
    matches = matches_from(search, first, proof_only(responses))
    writer.commit_batch(Indexed { words: replace(edit new_words, []), sets: word_sets }, matches)
    batches += 1
  }
}

// Adds at most `count` more of the responses to the table, and returns their sets to be stored.
fn add_next(
  edit search: SearchTable,
  order: WordOrder,
  rarity: Rarity,
  responses: [Response],
  count: Count,
) -> List<WordSet> {
  claim search.key_sets.size == old search.key_sets.size + result.size
    and search.threshold == old search.threshold
  claim search.key_sets.size == min(old search.key_sets.size + count, responses.size)
  claim every earlier: List<WordSet> {
    if is_index_of(responses, order.words, earlier)
        and rarity.are_same_sets(earlier, old search.key_sets) {
      is_index_of(responses, order.words, earlier + result)
        and rarity.are_same_sets(earlier + result, search.key_sets)
    }
  }

  batch = responses[search.key_sets.size..].first_items(count)
  word_sets =
    parallel.map(batch, each => order.word_set(each.text) else panic("every word was ranked"))
  search.add_all(rarity.key_sets(word_sets))
  word_sets
}

// Returns the matches of each response from `first` on.
fn matches_from(
  search: SearchTable,
  first: Size,
  responses: ProofOnly<List<Response>>,
) -> List<List<Match>> {
  require first <= search.key_sets.size
  claim result.size == search.key_sets.size - first
  claim if compare_as_texts(responses, search.key_sets) {
    every offset, found in result {
      are_its_pairs(search.threshold, responses, first + offset, found)
    }
  }

  parallel.filled_by(search.key_sets.size - first, offset => search.matches(first + offset))
}
