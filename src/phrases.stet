// A phrase is three words in a row, whatever separates them.
import ./words

pub const word_count = 3

// Its words, with a space between them. That hashes faster than a list of them.
pub type Phrase = Text

// Returns the different phrases of a text.
pub fn of(text: Str) -> Set<Phrase> {
  listed = words.in_order(text)
  var found = Set<Phrase>()
  found.reserve(listed.size)
  for end in word_count..listed.size + 1 { found.put(listed[end - word_count..end].join(" ")) }
  found
}
