// The campaigns' letters, and the changes that can be made to them.
import bytes { Bytes }
import error
import unicode
import ./phrases

// Each letter's text, by its campaign's name.
pub type Letters = Map<Text, Text>

// A store keeps these, and its letters are what they come to.
pub type Change = put(name: Text, text: Text) | remove(name: Text)

pub Change is Bytes

// Returns the change that stores what a file holds.
pub fn addition(name: Str, contents: [u8]) -> Change {
  // It takes only UTF-8 text. In UTF-16 or UTF-32, every space and stop has a zero byte.
  claim if succeeds { contents.utf8() is not none and not contents.has(0) }

  key = stored_name(name)
  if contents.utf8() is not some(file) or contents.has(0) {
    fail error.other("the letter isn't UTF-8, so save it as UTF-8 text")
  }

  text = unicode.trim(file.trim_prefix("\u{feff}"))
  if phrases.of(text).is_empty() {
    fail error.other("a letter needs at least {phrases.word_count} words")
  }

  :put(key, text)
}

pub fn removal(name: Str) -> Change { :remove(stored_name(name)) }

// A blank name would look like the row for the responses that have no campaign.
fn stored_name(name: Str) -> Str {
  trimmed = unicode.trim(name)
  if trimmed.is_empty() { fail error.other("the name is blank") }
  trimmed
}

pub fn apply(edit letters: Letters, change: Change) {
  // Only the letter of that name changes, and only removing one that isn't there fails.
  claim fails == (change is :remove(name) and not (old letters).has(name))
  claim every other: Text {
    letters.get(other) == match change {
      :put(name, text) if other == name => some(text)
      :remove(name) if other == name => none
      else => (old letters).get(other)
    }
  }

  match change {
    :put(name, text) => letters[name] = text
    :remove(name) => if letters.swap_remove(name) is none {
      fail error.other("no letter is named {name}")
    }
  }
}
