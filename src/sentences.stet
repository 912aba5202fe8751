// Decides where a sentence ends.
import unicode

// What the characters so far mean for the sentence that they're in.
type Progress =
  | running
  | stopped  // It ends if white space comes next.
  | ended    // Only white space still belongs to it.

fn after(progress: Progress, c: Char) -> Progress {
  match c {
    '.' | '!' | '?' => :stopped
    '。' | '！' | '？' => :ended
    '"' | '\'' | '”' | '’' | ')' if progress is :stopped => :stopped
    else => if progress is not :running and c.is_space() { :ended } else { :running }
  }
}

// Cuts a text into its sentences, each with the white space that follows it.
pub fn of(text: Str) -> List<Str> {
  // No part of the text is lost, changed or repeated.
  claim result.flat_map(sentence => sentence.bytes) == text.bytes

  var found = List<Str>(), start = 0, progress = Progress.running
  for (at, c) in unicode.char_indices(text) {
    if progress is :ended and not c.is_space() {
      found.push(text[start..at])
      start = at
    }

    progress = after(progress, c)
  }

  if start < text.size { found.push(text[start..]) }
  found
}
