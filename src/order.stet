// The order of an index's words. Each join adds its new ones at the end, commonest first.
//
// The stored sets name their words by rank, and are sorted by it. So a word is ranked once, and
// later responses never move it.
import ./similarity { Rank, WordSet }
import ./words

pub type WordOrder { pub readonly words: List<Text> = [], ranks: Map<Text, Rank> = Map() }
  // No two words have the same rank.
  claim every word, rank in @ranks { rank < @words.size and @words[rank] == word }

  // No word has two ranks.
  claim every rank, word in @words { @ranks.get(word) is some(found) and found == rank }

  // A word that has a rank keeps it.
  claim every method {
    every word, rank in old @ranks { @ranks.get(word) == rank }
  }

// Under this order, the set stands for each word of the text once, and for no other word.
pub spec fn spells(order: [Text], set: WordSet, text: Str) -> Bool {
  (every rank in set.ranks { rank < order.size and words.has(text, order[rank]) })
    and every word in words.list(text) {
      any rank in set.ranks { order[rank] == word }
    }
}

pub fn WordOrder.new() -> WordOrder { WordOrder {} }

// Puts a word at the end of the order, unless it has a rank already.
pub fn WordOrder.add(edit self, word: Text) {
  claim @ranks.has(word)
  claim @words == if (old @words).has(word) { old @words } else { old @words + [word] }

  if @ranks.has(word) { return }
  @ranks[word] = Rank(@words.size)
  @words.push(word)
}

pub fn WordOrder.add_all(edit self, added: [Text]) {
  claim if (old @words + added).all_distinct(word => word) { @words == old @words + added }

  for word in added { @add(word) }
}

pub spec fn user_count(texts: [Str], word: Text) -> Int {
  texts.count(text => words.has(text, word))
}

pub spec fn is_commonest_first(texts: [Str], listed: [Text]) -> Bool {
  every at in 1..listed.size {
    user_count(texts, listed[at - 1]) >= user_count(texts, listed[at])
  }
}

// How many of some texts use each word.
pub type Usage { pub readonly texts: [Str], users: Map<Text, Int> }
  claim every _, count in @users { count > 0 }
  claim every word: Text { (@users.get(word) else 0) == user_count(@texts, word) }

pub fn Usage.of(texts: [Str]) -> Usage {
  claim result.texts == texts

  var users = Map<Text, Int>()
  for at, text in texts {
    invariant every _, count in users { count > 0 }
    invariant every each: Text { (users.get(each) else 0) == user_count(texts[..at], each) }

    found = words.of(text)
    for word in found {
      invariant every _, count in users { count > 0 }
      invariant every each: Text {
        (users.get(each) else 0)
          == user_count(texts[..at], each) + Int(found.has(each) and not _rest.has(each))
      }

      users.increment(word)
    }
  }

  Usage { texts, users }
}

pub fn Usage.users_of(self, word: Str) -> Int { @users.get(word) else 0 }

// Returns the words of these texts that have no rank yet, starting with those that the most texts
// use. Ties are in code-point order, so the order of the texts makes no difference.
pub fn WordOrder.unranked_words(self, usage: Usage) -> List<Text> {
  claim every word: Text {
    result.has(word) == (user_count(usage.texts, word) > 0 and not @words.has(word))
  }

  claim result.all_distinct(word => word)
  claim is_commonest_first(usage.texts, result)

  users = usage.users.filter((word, _) => not @ranks.has(word))
  users.entry_list().sorted_by(entry => (-entry.value, entry.key[..])).map(entry => copy entry.key)
}

// Returns none if the text has a word with no rank.
pub fn WordOrder.word_set(self, text: Str) -> WordSet? {
  claim if result is some(set) { spells(@words, set, text) }
  claim (result is none) == any word in words.of(text) { not @words.has(word) }

  var ranks = List<Rank>()
  found = words.of(text)
  for word in found {
    invariant every rank in ranks { rank < @words.size and found.has(@words[rank]) }
    invariant every each in found {
      _rest.has(each) or (@ranks.get(each) is some(rank) and ranks.has(rank))
    }

    ranks.push(try @ranks.get(word))
  }

  WordSet.of(ranks)
}
