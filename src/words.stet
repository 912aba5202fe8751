// Decides what counts as a word, and when two words are the same.
import unicode

// What a character does to the word that's being read.
type Role = letter | mark | whole_word | apostrophe | separator

fn role(c: Char) -> Role {
  if c is 'a'..='z' | '0'..='9' { return :letter }
  if c == '\'' { return :apostrophe }
  if Int(c) < 128 { return :separator }

  if unicode.category(c) is :nonspacing_mark | :spacing_mark { return :mark }

  // Chinese and Japanese have no spaces, so one edit would otherwise change a whole sentence.
  if unicode.script(c) is :han | :hiragana { return :whole_word }

  if unicode.is_letter(c) or unicode.is_digit(c) { :letter } else { :separator }
}

// Removes the differences that come from how a text was typed or pasted.
fn normalized(text: Str) -> Text {
  var plain = ""
  for c in text.chars {
    match c {
      '’' | '‘' | 'ʼ' | '´' | '`' | '\u{1fef}' | '\u{1ffd}' | '\u{ff40}' => plain.push('\'')
      '\u{149}' => plain.add("'n")   // Afrikaans has these two as one character.
      '\u{200b}' => plain.push(' ')  // A zero-width space is there to separate words.
      // Normalizing spells these out, which would otherwise make badgetm of Badge™, and 11 of 1½.
      '™' | '℠' => plain.push(' ')
      '¼'..='¾' | '⅐'..='⅟' | '↉' => plain.add(" {c} ")
      else => if Int(c) < 128 or not unicode.is_default_ignorable(c) { plain.push_char(c) }
    }
  }

  if plain.is_ascii() { return plain.lower_ascii() }
  unicode.nfkc(unicode.fold_full(unicode.nfkc(plain)))
}

// Returns the different words of a text, in the order in which they first appear.
pub fn of(text: Str) -> Set<Text> {
  claim not result.has("")

  var found = Set<Text>()
  each_word(text, word => if not found.has(word) { found.add(word) })
  found
}

// Returns all the words of a text, repeats included.
pub fn in_order(text: Str) -> List<Text> {
  var found = List<Text>()
  each_word(text, word => found.push(word))
  found
}

fn each_word(text: Str, visit: fn(Str)) {
  var word = "", follows_apostrophe = false
  for c in normalized(text).chars {
    kind = role(c)
    match kind {
      :letter => {
        if follows_apostrophe and not word.is_empty() { word.push('\'') }
        word.push_char(c)
      }
      // An accent belongs to the letter before it. Normalizing leaves some with none, as for ¯.
      :mark => if word.is_empty() or follows_apostrophe {
        end_word(edit word, visit)
      } else {
        word.push_char(c)
      }
      :apostrophe => if follows_apostrophe { end_word(edit word, visit) }
      :separator => end_word(edit word, visit)
      :whole_word => {
        end_word(edit word, visit)
        visit("{c}")
      }
    }

    follows_apostrophe = kind is :apostrophe
  }

  end_word(edit word, visit)
}

// The words that `of` finds, for claims to use.
pub spec fn list(text: Str) -> [Text] {
  opaque

  claim result.all_distinct(word => word)

  if of(text) returns _ { of(text).keys() } else { [] }
}

pub spec fn has(text: Str, word: Text) -> Bool { list(text).has(word) }

fn end_word(edit word: Text, visit: fn(Str)) {
  if not word.is_empty() { visit(word) }
  word.clear()
}
