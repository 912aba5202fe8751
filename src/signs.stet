// Finds the signs that can change a sentence's answer, though they're no part of any word.
import unicode
import ./words

pub data Sign { symbol: Char, words_before: Size }

// Returns a text's ticks, crosses and thumbs, and the plus or minus of each signed figure.
pub fn in_order(text: Str) -> List<Sign> {
  var found = List<Sign>(), counted_to = 0, words_before = 0
  for (at, c) in unicode.char_indices(text) {
    symbol = symbol_of(c) else continue
    if symbol is '+' | '-' and not starts_figure(text[..at], text[at + c.utf8_size()..]) {
      continue
    }

    words_before += words.in_order(text[counted_to..at]).size
    counted_to = at
    found.push(Sign { symbol, words_before })
  }

  found
}

// A plus or a minus has full-width, small, raised and lowered forms, as a digit has.
fn symbol_of(c: Char) -> Char? {
  match c {
    '☐' | '☑' | '☒' | '✓' | '✔' | '✗' | '✘' | '✅' | '❌' | '👍' | '👎' => c
    '+' | '＋' | '﹢' | '⁺' | '₊' => '+'
    '-' | '–' | '−' | '－' | '﹣' | '⁻' | '₋' => '-'
    else => none
  }
}

// Says whether a plus or a minus between these two texts is a figure's sign. One that's a hyphen, a
// dash or a bullet isn't.
fn starts_figure(left: Str, right: Str) -> Bool {
  var before = unicode.split_suffix_where(left, c => is_invisible(c) or is_accent(c)).0.chars
  var after = unicode.split_prefix_where(right, is_invisible).1.chars
  after.next() is some(next)
    and (is_number(next) or unicode.category(next) is :currency_symbol)
    and not (before.next_back() is some(previous)
      and (is_number(previous) or unicode.is_letter(previous)))
}

fn is_invisible(c: Char) -> Bool { unicode.is_default_ignorable(c) }
fn is_accent(c: Char) -> Bool { unicode.category(c) is :nonspacing_mark | :spacing_mark }

// This includes the signs that are read as digits, such as ½ and ₂.
fn is_number(c: Char) -> Bool {
  unicode.category(c) is :decimal_number | :letter_number | :other_number
}
