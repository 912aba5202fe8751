# Notes

## Rules that must always hold
1. The pairs are exactly those that comparing every response with every other would find. None is
   missed, made up or listed twice. The threshold is tested in whole numbers, so rounding never
   decides a pair.
2. The fixed word order binds what's stored: once two words are in an index, their order never
   changes, and no stored set or pair is made again. A join may search by how rare words are when it
   runs.
3. Every response is in exactly one group, and the groups add up to the total received. Two
   responses are in the same group just when a chain of pairs connects them.
4. A response that was accepted is never lost, changed or counted twice.
5. Reports depend only on the responses, the order they came in, the threshold and the letters. It
   makes no difference when each letter was stored or each join ran, or how a join was split into
   batches, stopped or killed.
6. A damaged store, an outdated index or an unfinished join is never passed off as a result. A
   damaged file is never used. If one is damaged while a report is running, the report stops before
   it prints anything from the damaged part.
7. Whatever has happened to the index logs' contents, `reindex` and then `join` give the reports
   that an undamaged store would, even if either is killed and run again.
8. An exact export adds nothing to its own store, and gives an empty store the same ids and texts,
   byte for byte and in the same order. It's accepted even if one of its responses reads like the
   headings.
9. Every response is counted once, in just the campaign that comparing it with every letter in
   whole numbers would give, or in none. The rows of `campaigns` add up to the total received, and
   agree with `passages`.
10. Nothing that a writer added is hidden: each sentence of a response is printed, unless one of its
    campaign letter's has the same words and counted signs in the same order.
11. Storing or removing a letter never changes the responses, their total, or what the other reports
    print.
12. A letter that was stored stays until it's replaced or removed, through a `reindex`, a kill or two
    commands at once.
13. A report that tries a threshold prints what it would after a `reindex` to that figure and a
    `join`, so the store's own figure is the same as no option. Trying one never changes the store,
    or what any later command prints.
14. No command on one store changes what another holds.
15. Apart from a fixed amount at its start, a join syncs and opens only what it takes to append each
    batch to two logs and save the manifest. It clears up after a killed `reindex` just once, before
    its first batch is written. That holds at any batch size, whether it's fresh or resumed.

## Other rules

### Reading files
- Headings are matched whatever their case. Ids and letters' names are matched exactly, apart from
  spaces around them.
- A row that reads like the headings is taken as a response only if it's spelled as an exact export
  spells it, in a file that starts as an export does. A real heading row that's spelled that way is
  stored too.
- Repeats count toward a letter's three words, so "No, no, no" is a letter, with one phrase.

### Words
- A word is a run of letters and digits, with any apostrophes inside it. Case, invisible characters
  and the encodings that Unicode treats as the same make no difference, but accents on letters do. A
  hyphen or a zero-width space separates words. Case follows Unicode's default rules.
- ™ and ℠ separate words, as ® does. A fraction that's one character is read as if it had a space on
  each side, so 1½ has the words of 1 1/2. Any other sign that stands for letters or digits is read
  as those, so CO₂ matches CO2.
- Each Chinese character or hiragana is a word by itself.
- A response with no words is counted, and pairs with nothing, not even with another like it.

### Own text
- White space, around a letter or a passage or after a sentence, is Unicode's. That includes a
  no-break space, but not a zero-width one.
- In finding a figure's plus or minus, letters, digits and currency signs are those of any script. An
  accent is part of its letter, and a sign such as ½ or ₂ is a digit. The full-width, small, raised
  and lowered forms of `+` and `-` are the same as those.
- The other counted signs all differ from one another, even `✓` and `✔`. A thumb's skin tone makes no
  difference.
- A response of nothing but white space has no own text. One of only signs, such as `👍`, has.

### Printing
- Groups of the same size, and a group's members, are in the order received.
- So that a spreadsheet runs no formula, every report but `responses --exact` puts a `'` before an
  `=`, `@`, `+` or `-`, or its full-width form, that starts a cell or comes straight after a line
  break, comma, semicolon or tab inside one. So the bullet `- cost` gets one on any line, unless
  it's indented. Quotes or apostrophes before the sign don't prevent it. A cell that starts with a
  tab or a line break gets one too. A signed number or a phone number that ends the cell, such as
  `-5%`, doesn't.
- Quotes guard against formulas too. Once a cell needs them for that, `passages` and `campaigns` quote
  the rest of its row, and the other reports all of it.
- `responses --exact` quotes a cell just if it has a comma, a quote, a CR or an LF, or starts with a
  byte-order mark, which a reader might otherwise drop. It also quotes the id of a response that
  reads like the headings, as in `"id",text`.

### The store's files
- Bytes after the committed end of a log aren't damage, since a killed command can leave them.
- A command keeps to the store that it opened, even if that's renamed or a link to it is changed.
  The store's own files can't be symbolic links.
- A hard link doesn't stop `reindex`, which replaces and removes its own store's names, or an `add`
  or a `join` with nothing to do. One that's made during a join stops it at the next batch, and the
  earlier batches stay. That batch may leave uncommitted bytes in a log that isn't linked.
