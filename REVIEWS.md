# Reviews

## 2027-01-08, at 3e19a8e

**No bug found.**

### What was tried
- `pairs`, `groups` and `words` against a separate exhaustive model, on 934 random stores at nine
  thresholds each. The stores had up to 1,100 responses, including 511 to 513, and were added and
  joined in pieces. Every report matched byte for byte, and none changed a file.
- Each file of a small store cut short, and altered, at every byte. Each was also removed, and
  replaced by a link. Every time, the reports that need that file refused.
- Six callers at once, who ran 11,000 commands, of which 1,500 were killed. No accepted response was
  lost or doubled, and the final reports matched a fresh store's.
- A store reached by a link, inside another, swapped during a join, and piped into itself.
- An export and `add` of 19,000 rows of quotes, line breaks and formula signs. Malformed CSV, odd
  options, words in many scripts, and single cells of up to 2 MB of signs or accents.
- A million responses, 30,000 copies of one letter, and responses of 300,000 different words.

### For the owner to decide
Each of these was seen, and follows a rule or a limit in README.md or NOTES.md, but could hurt a
user. The worst come first.

1. **An opposite answer that's given in signs is counted as an untouched copy.** With the letter
   `I support the plan: ☑ Yes ☐ No. Change the budget by +5%.`, the response
   `I support the plan: ☐ Yes ☑ No. Change the budget by -5%.` is in the campaign at 100%, with no
   own text. A closing `👎` is hidden too, if the letter has `. . .` in it. The last ticket settled
   that only words are compared. Does that hold for tick-box postcards and signed figures?
2. **A file that's cut short inside its last cell is stored for good,** if that cell has no quotes.
   `add` accepts `R2,The bypass should`, with no line end. It then refuses the complete file, which
   has `R2,The bypass should not be built.`, and no command corrects or removes a response. CSV
   allows a last row with no line end. Should there be a warning, or a way to correct a response?
3. **A lower `--threshold` doesn't take "about as long" on a large store,** as the ticket asks. This
   is NOTES.md's open question. With 400,000 short responses joined at 80%, `groups` took 0.7 s, and
   6.3 s at 79%. With a million it took 1.3 s and 26 s, where `reindex` and `join` at 79% took 10 s.
4. **Writing to a hard-linked copy loses the original's responses.** After `cp -al store copy`, add
   one response to `store` and another to `copy`. Both succeed, but the first is overwritten, and
   `store` is refused as damaged from then on.
5. **Greek copies in capitals are missed,** since Greek capitals are written without accents.
   `ΚΡΑΤΗΣΤΕ ΤΗ ΒΙΒΛΙΟΘΗΚΗ ΑΝΟΙΧΤΗ` neither pairs with `Κρατήστε τη βιβλιοθήκη ανοιχτή` nor carries it
   as a letter. README.md warns of such misses in Turkish and Thai, which were seen too, but not in
   Greek.
6. **Stray signs raise `with_own_text`.** An untouched copy counts as having own text if it ends with
   an email's `>` or a zero-width space on a line of its own, or has `！！！` for the letter's `！`.
7. **One large campaign is costly.** 30,000 close copies of a 250-word letter took 52 s to join and
   2.2 GB of disk, and `groups` then took 9 s. The pairs grow with the square of the copies.
8. **The public's control characters reach the terminal.** `responses` prints an `ESC [2J`, which
   clears the screen, just as it came.
9. **A removed letter can still be read** in letters.log, which matters if a private file was stored
   by mistake.
