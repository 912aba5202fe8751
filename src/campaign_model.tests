// Works out `campaigns` and `passages` slowly, from their descriptions alone. It calls none of the
// program's code, and the only words that it knows are single letters and digits.

// Response number n has the id rn.
pub data CampaignModel { responses: List<Text> = [], letters: Map<Text, Text> = Map() }

fn is_word(c: Char) -> Bool { c is 'a'..='z' | '0'..='9' }

fn words(text: Str) -> Text {
  text.lower_ascii().char_list().filter(c => is_word(c)).map(c => "{c}").join("")
}

fn words_and_signs(text: Str) -> Text {
  seen = " {text} ".lower_ascii().char_list().filter(c => c is not '\u{200b}' | '\u{fe0f}')
  var kept = ""
  for at in 1..seen.size - 1 {
    c = seen[at]
    starts_number = seen[at + 1] is '0'..='9' | '£' and not is_word(seen[at - 1])
    if is_word(c) or "☐☑☒✓✔✗✘✅❌👍👎".contains("{c}") { kept.push_char(c) }
    if starts_number and c == '+' { kept.push('+') }
    if starts_number and c is '-' | '–' | '−' { kept.push('-') }
  }

  kept
}

fn phrases(text: Str) -> Set<Text> {
  all = words(text)
  var found = Set<Text>()
  for at in 2..all.size { found.add(all[at - 2..at + 1]) }
  found
}

fn shared(a: Str, b: Str) -> Int { phrases(a).intersection(phrases(b)).size }

fn is_whole_sentence(text: Str) -> Bool {
  bare = text.trim_end()
  if bare.ends_with("。") { return true }
  var stop = bare
  while stop.ends_with(")") { stop = stop[..stop.size - 1] }
  bare != text and (stop.ends_with(".") or stop.ends_with("?"))
}

fn sentences(text: Str) -> List<Text> {
  var found = List<Text>(), sentence = ""
  for c in text.chars {
    if not c.is_space() and is_whole_sentence(sentence) { found.push(replace(edit sentence, "")) }
    sentence.push_char(c)
  }

  if sentence != "" { found.push(sentence) }
  found
}

// Returns the campaign's name, or an empty one.
fn CampaignModel.campaign(self, text: Str, share: Int) -> Text {
  carried =
    @letters.filter((_, letter) => 100 * shared(text, letter) >= share * phrases(letter).size)
  ranked = carried.keys().sorted_by(name => {
    (-shared(text, carried[name]), phrases(carried[name]).size, name.char_list())
  })

  ranked.first() else ""
}

pub fn own_text(text: Str, letter: Str) -> Text {
  copied = sentences(letter).map(sentence => words_and_signs(sentence))
  marked = sentences(text).map(sentence => {
    if copied.has(words_and_signs(sentence)) { "|" } else { copy sentence }
  })

  marked.join("").split('|').map(run => Text(run.trim())).filter(run => run != "").join(" [...] ")
}

pub fn CampaignModel.passages(self, share: Int) -> List<List<Text>> {
  var rows: List<List<Text>> = [["id", "campaign", "percent", "own_words", "own_text"]]
  for at, text in @responses {
    name = @campaign(text, share)
    percent =
      @letters.get(name).map(letter => "{100 * shared(text, letter) / phrases(letter).size}")
    own = own_text(text, @letters.get(name) else "")
    rows.push(["r{at}", name, percent else "", "{words(own).size}", own])
  }

  rows
}

pub fn CampaignModel.campaigns(self, share: Int) -> List<List<Text>> {
  found = @passages(share)[1..]
  names = @letters.keys().sorted_by(name => (-found.count(row => row[1] == name), name.char_list()))
  var rows: List<List<Text>> = [["campaign", "responses", "with_own_text", "letter"]]
  for name in names + [""] {
    sent = found.filter(row => row[1] == name)
    rows.push([
      name,
      "{sent.size}",
      "{sent.count(row => row[4] != "")}",
      @letters.get(name) else "",
    ])
  }

  rows
}

// Returns false if the letter is refused.
pub fn CampaignModel.add_letter(edit self, name: Str, text: Str) -> Bool {
  if words(text).size < 3 { return false }
  @letters[name] = text.trim()
  true
}
