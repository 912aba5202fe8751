// Says what a comparison of every text with every other would find. The claims about the join use
// these definitions, which know nothing of ranks, prefixes or filters.
part proofs/exhaustive

import ./order { spells }
import ./similarity { WordSet, is_enough, shared_words }
import ./words

pub spec fn words_in_both(a: Str, b: Str) -> Int { words.list(b).count(word => words.has(a, word)) }

pub spec fn are_alike(threshold: Int, a: Str, b: Str) -> Bool {
  is_enough(threshold, words_in_both(a, b), words.list(a).size, words.list(b).size)
}
