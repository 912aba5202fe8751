# Notes

## Open questions
1. Does the fixed word order bind only what's stored? That's how it's read here. No stored word
   moves, and no stored set or pair is made again. But each join chooses the words that it searches
   by, in memory, from how rare they are by then. If the fixed order chose them, a long footer could
   be all that a response is searched by, and the join would have to compare it with every other.
2. Should an exact export still be accepted if one of its responses reads like its headings? A store
   can have one from an earlier release, or from a file with other headings. The ticket refuses any
   such row, but rule 9 needs it back, and is kept. So the export quotes that row's id, as in
   `"id",text`, and `add` accepts a row that's spelled just so, in a file that starts as an export
   does. A real heading row that's spelled that way would be stored too.

## Rules that must always hold
1. The pairs are exactly those that comparing every response with every other would find. None is
   missed, made up or listed twice.
2. The threshold is tested in whole numbers, so rounding never decides a pair.
3. Once two words are in an index, their order never changes.
4. Every response is in exactly one group, and the groups add up to the total received. Two
   responses are in the same group just when a chain of pairs connects them.
5. A response that was accepted is never lost, changed or counted twice.
6. However a join is split into batches, stopped or killed, it resumes to the same results.
7. A damaged store, an outdated index or an unfinished join is never passed off as a result.
   Nothing is reported from a damaged file. If one is damaged while a report is running, the report
   stops before it prints anything from the damaged part.
8. Whatever has happened to the index logs' contents, `reindex` and then `join` give the reports
   that an undamaged store would, even if either is killed and run again.
9. An exact export adds nothing to its own store, and gives an empty store the same ids and texts,
   byte for byte and in the same order.
10. Every response is counted once, in just the campaign that comparing it with every letter in
    whole numbers would give, or in none. The rows of `campaigns` add up to the total received, and
    agree with `passages`.
11. Nothing that a writer added is hidden: each sentence of a response is printed, unless one of its
    campaign letter's has the same words and counted signs in the same order.
12. Storing or removing a letter never changes the responses, their total, or what the other reports
    print.
13. A letter that was stored stays until it's replaced or removed, through a `reindex`, a kill or two
    commands at once. Damaged letters are never used.
14. Trying a threshold in a report never changes the store, or what any later command prints.
15. Giving a report the store's own threshold prints just what leaving the option out does.
16. No command on one store changes what another holds.

## Other rules
- A pair that's exactly on the threshold counts, so 100% finds responses with the same words.
- A report's `--threshold` may be above or below the store's. Either way, it prints what it would
  after a `reindex` to that figure and a `join`.
- Overlap is the words that two responses share, out of all the words that either uses (Jaccard).
  So a campaign letter with a long personal story added isn't a copy.
- A word is distinctive relative to the response's group: no other member uses it, or at most half
  of the members do. In a group of one, that's all of the response's words.
- A response with no words is counted, and pairs with nothing, not even with another like it.
- A word is a run of letters and digits, with any apostrophes inside it. Case, invisible characters
  and the encodings that Unicode treats as the same make no difference, but accents on letters do. A
  hyphen or a zero-width space separates words. Case follows Unicode's default rules, so Turkish ı
  and İ don't match I and i.
- ™ and ℠ separate words, as ® does. A fraction that's one character is read as if it had a space on
  each side, so 1½ has the words of 1 1/2. Any other sign that stands for letters or digits is read
  as those, so CO₂ matches CO2.
- Each Chinese character or hiragana is a word by itself.
- Thai, Lao, Khmer, Burmese and Turkish get no rules of their own.
- Headings are matched whatever their case. Ids and letters' names are matched exactly, apart from
  spaces around them.
- So that a spreadsheet runs no formula, every report but `responses --exact` puts a `'` before an
  `=`, `@`, `+` or `-`, or its full-width form, that starts a cell or comes straight after a line
  break, comma, semicolon or tab inside one. So the bullet `- cost` gets one on any line, unless
  it's indented. Quotes or apostrophes before the sign don't prevent it. A cell that starts with a
  tab or a line break gets one too. A signed number or a phone number that ends the cell, such as
  `-5%`, doesn't. What's stored doesn't change.
- Quotes guard against formulas too. Once a cell needs them for that, `passages` and `campaigns` quote
  the rest of its row, and the other reports all of it.
- `responses --exact` quotes a cell just if it has a comma, a quote, a CR or an LF, or starts with a
  byte-order mark, which a reader might otherwise drop. It also quotes the id of a response that
  reads like the headings.
- Control characters are printed as they're stored, even to a terminal.
- Bytes after the committed end of a log aren't damage, since a killed command can leave them.
- A command keeps to the store that it opened, even if that's renamed or a link to it is changed.
  The store's own files can't be symbolic links.
- A hard link stops only a command that would write into that file. So it doesn't stop `reindex`,
  which replaces and removes its own store's names, or an `add` or a `join` with nothing to do. One
  that's made during a join stops it at the next batch, and the earlier batches stay.
- Reports depend only on the responses, the order they came in, the threshold and the letters, and
  not on when each join ran or each letter was stored. Groups of the same size, and a group's
  members, are in the order received. Distinctive words that are equally rare are in alphabetical
  order.
- Repeats count toward a letter's three words, so "No, no, no" is a letter, with one phrase.
- A response that's exactly on the share carries the letter. It only ever belongs to a letter that it
  carries, even if it shares more phrases with a longer one.
- White space, around a letter or a passage or after a sentence, is Unicode's. That includes a
  no-break space, but not a zero-width one.
- Any number of closing quotes and brackets may come between a `.`, `!` or `?` and the white space.
- In finding a figure's plus or minus, letters, digits and currency signs are those of any script. An
  accent is part of its letter, and a sign such as ½ or ₂ is a digit. The full-width, small, raised
  and lowered forms of `+` and `-` are the same as those.
- The other counted signs all differ from one another, even `✓` and `✔`. A thumb's skin tone makes no
  difference.
- A response of nothing but white space has no own text. One of only signs, such as `👍`, has.
- Damaged letters stop only the four commands that use letters, and a damaged index stops none of
  those.
- A letter that's been replaced or removed is never used again, but its text stays in the store's
  files.
