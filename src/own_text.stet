// Picks out what a writer added to their campaign's letter.
import unicode
import ./sentences
import ./words

// The words of each of a letter's sentences.
pub type Wording = Set<List<Text>>

pub fn wording_of(letter: Str) -> Wording {
  Set.of(sentences.of(letter).map(sentence => words.in_order(sentence)))
}

// A passage is some of the writer's own sentences that come in a row.
pub data OwnText { passages: List<List<Str>>, word_count: Size }

pub fn of(text: Str, letter: Wording) -> OwnText {
  from text

  var passages = List<List<Str>>(), passage = List<Str>(), word_count = 0
  for sentence in sentences.of(text) {
    wording = words.in_order(sentence)
    if not letter.has(wording) {
      passage.push(sentence)
      word_count += wording.size
    } else if not passage.is_empty() {
      passages.push(replace(edit passage, []))
    }
  }

  if not passage.is_empty() { passages.push(passage) }
  OwnText { passages, word_count }
}

pub fn OwnText.printed(self) -> Text {
  @passages.map(passage => Text(unicode.trim(passage.join("")))).join(" [...] ")
}
