// Picks out what a writer added to their campaign's letter.
import unicode
import ./sentences
import ./signs { Sign }
import ./words

// All that's compared of a sentence.
pub data Terms { words: List<Text>, signs: List<Sign> }

pub fn terms_of(sentence: Str) -> Terms {
  claim result.words == words.in_order(sentence) and result.signs == signs.in_order(sentence)

  Terms { words: words.in_order(sentence), signs: signs.in_order(sentence) }
}

// The terms of each of a letter's sentences.
pub type Wording = Set<Terms>

pub spec fn is_wording_of(wording: Wording, letter: Str) -> Bool {
  every terms: Terms {
    wording.has(terms) == any sentence in sentences.of(letter) { terms_of(sentence) == terms }
  }
}

pub fn wording_of(letter: Str) -> Wording {
  claim is_wording_of(result, letter)

  Set.of(sentences.of(letter).map(sentence => terms_of(sentence)))
}

// A passage is some of the writer's own sentences that come in a row.
pub data OwnText { passages: List<List<Str>>, word_count: Size }

pub fn of(text: Str, letter: Wording) -> OwnText {
  from text

  // The passages have just the sentences that aren't the letter's, in order.
  claim result.passages.flat_map(each => each)
    == sentences.of(text).filter(sentence => not letter.has(terms_of(sentence)))

  var passages = List<List<Str>>(), passage = List<Str>(), word_count = 0
  all = sentences.of(text)
  for at, sentence in all {
    invariant passages.flat_map(each => each) + passage
      == all[..at].filter(each => not letter.has(terms_of(each)))

    terms = terms_of(sentence)
    if not letter.has(terms) {
      passage.push(sentence)
      word_count += terms.words.size
    } else if not passage.is_empty() {
      passages.push(replace(edit passage, []))
    }
  }

  if not passage.is_empty() { passages.push(passage) }
  OwnText { passages, word_count }
}

pub fn OwnText.printed(self) -> Text {
  @passages.map(passage => Text(unicode.trim(passage.join("")))).join(" [...] ")
}
