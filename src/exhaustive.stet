// Says what a comparison of every text with every other would find. The claims about the join use
// these definitions, which know nothing of ranks, prefixes or filters.
part proofs/exhaustive

import ./order { spells }
import ./response { Response }
import ./similarity { Match, WordSet, is_enough, shared_words }
import ./words

pub spec fn words_in_both(a: Str, b: Str) -> Int { words.list(b).count(word => words.has(a, word)) }

pub spec fn are_alike(threshold: Int, a: Str, b: Str) -> Bool {
  is_enough(threshold, words_in_both(a, b), words.list(a).size, words.list(b).size)
}

// These are all of the response's pairs with earlier ones, each once and with the right count.
pub spec fn are_its_pairs(
  threshold: Int,
  responses: [Response],
  later: Int,
  matches: [Match],
) -> Bool {
  0 <= later < responses.size
    and (every earlier in 0..later {
      if are_alike(threshold, responses[later].text, responses[earlier].text) {
        any found in matches { found.earlier == earlier }
      }
    })
    and (every found in matches {
      found.earlier < later
        and are_alike(threshold, responses[later].text, responses[found.earlier].text)
        and found.shared == words_in_both(responses[later].text, responses[found.earlier].text)
    })
    and every at in 1..matches.size { matches[at - 1].earlier < matches[at].earlier }
}

// The order has no word twice, and under it these are the sets of the first few responses.
pub spec fn is_index_of(responses: [Response], order: [Text], sets: [WordSet]) -> Bool {
  order.all_distinct(word => word)
    and sets.size <= responses.size
    and every at, set in sets { spells(order, set, responses[at].text) }
}
