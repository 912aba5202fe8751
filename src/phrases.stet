// A phrase is three words in a row, whatever separates them.
import ./words

pub const word_count = 3

pub type Phrase = List<Text>

// Returns the different phrases of a text.
pub fn of(text: Str) -> Set<Phrase> {
  listed = words.in_order(text)
  var found = Set<Phrase>()
  for end in word_count..listed.size + 1 { found.add(listed[end - word_count..end]) }
  found
}
