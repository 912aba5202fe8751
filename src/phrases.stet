// A phrase is three words in a row, whatever separates them.
import ./words

pub const word_count = 3

// Its words, with a space between them. That hashes faster than a list of them.
pub type Phrase = Text

// Returns the different phrases of a text.
pub fn of(text: Str) -> Set<Phrase> {
  // They're just the runs of three of its words.
  spec all = words.in_order(text)
  claim every phrase: Phrase {
    result.has(phrase) == any at in 0..all.size - 2 { phrase == all[at..at + 3].join(" ") }
  }

  listed = words.in_order(text)
  var found = Set<Phrase>()
  found.reserve(listed.size)
  for end in word_count..listed.size + 1 { found.put(listed[end - word_count..end].join(" ")) }
  found
}

// The phrases that `of` finds, for claims to use.
pub spec fn list(text: Str) -> [Phrase] {
  opaque

  claim result.all_distinct(phrase => phrase)

  if of(text) returns _ { of(text).keys() } else { [] }
}

pub spec fn in_both(text: Str, letter: Str) -> Int {
  list(text).count(phrase => list(letter).has(phrase))
}
