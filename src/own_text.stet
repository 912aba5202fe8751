// Picks out what a writer added to their campaign's letter.
import unicode
import ./sentences
import ./words

// The words of each of a letter's sentences.
pub type Wording = Set<List<Text>>

pub spec fn is_wording_of(wording: Wording, letter: Str) -> Bool {
  every listed: List<Text> {
    wording.has(listed)
      == any sentence in sentences.of(letter) { words.in_order(sentence) == listed }
  }
}

pub fn wording_of(letter: Str) -> Wording {
  claim is_wording_of(result, letter)

  Set.of(sentences.of(letter).map(sentence => words.in_order(sentence)))
}

// A passage is some of the writer's own sentences that come in a row.
pub data OwnText { passages: List<List<Str>>, word_count: Size }

pub fn of(text: Str, letter: Wording) -> OwnText {
  from text

  // The passages have just the sentences that aren't the letter's, in order.
  claim result.passages.flat_map(each => each)
    == sentences.of(text).filter(sentence => not letter.has(words.in_order(sentence)))

  var passages = List<List<Str>>(), passage = List<Str>(), word_count = 0
  all = sentences.of(text)
  for at, sentence in all {
    invariant passages.flat_map(each => each) + passage
      == all[..at].filter(each => not letter.has(words.in_order(each)))

    wording = words.in_order(sentence)
    if not letter.has(wording) {
      passage.push(sentence)
      word_count += wording.size
    } else if not passage.is_empty() {
      passages.push(replace(edit passage, []))
    }
  }

  if not passage.is_empty() { passages.push(passage) }
  OwnText { passages, word_count }
}

pub fn OwnText.printed(self) -> Text {
  @passages.map(passage => Text(unicode.trim(passage.join("")))).join(" [...] ")
}
