# Reviews

## 2027-01-08, at 3e19a8e

**No bug found.**

### What was tried
- `pairs`, `groups` and `words` against a separate exhaustive model, on 934 random stores at nine
  thresholds each. The stores had up to 1,100 responses, including 511 to 513, and were added and
  joined in pieces. Every report matched byte for byte, and none changed a file.
- Each file of a small store cut short, and altered, at every byte. Each was also removed, and
  replaced by a link. Every time, the reports that need that file refused.
- Six callers at once, who ran 11,000 commands, of which 1,500 were killed. No accepted response was
  lost or doubled, and the final reports matched a fresh store's.
- A store reached by a link, inside another, swapped during a join, and piped into itself.
- An export and `add` of 19,000 rows of quotes, line breaks and formula signs. Malformed CSV, odd
  options, words in many scripts, and single cells of up to 2 MB of signs or accents.
- A million responses, 30,000 copies of one letter, and responses of 300,000 different words.

### For the owner to decide
Each of these was seen, and follows a rule or a limit in README.md or NOTES.md, but could hurt a
user. The worst come first.

1. **An opposite answer that's given in signs is counted as an untouched copy.** With the letter
   `I support the plan: ☑ Yes ☐ No. Change the budget by +5%.`, the response
   `I support the plan: ☐ Yes ☑ No. Change the budget by -5%.` is in the campaign at 100%, with no
   own text. A closing `👎` is hidden too, if the letter has `. . .` in it. The last ticket settled
   that only words are compared. Does that hold for tick-box postcards and signed figures?
2. **A file that's cut short inside its last cell is stored for good,** if that cell has no quotes.
   `add` accepts `R2,The bypass should`, with no line end. It then refuses the complete file, which
   has `R2,The bypass should not be built.`, and no command corrects or removes a response. CSV
   allows a last row with no line end. Should there be a warning, or a way to correct a response?
3. **A lower `--threshold` doesn't take "about as long" on a large store,** as the ticket asks. This
   is NOTES.md's open question. With 400,000 short responses joined at 80%, `groups` took 0.7 s, and
   6.3 s at 79%. With a million it took 1.3 s and 26 s, where `reindex` and `join` at 79% took 10 s.
4. **Writing to a hard-linked copy loses the original's responses.** After `cp -al store copy`, add
   one response to `store` and another to `copy`. Both succeed, but the first is overwritten, and
   `store` is refused as damaged from then on.
5. **Greek copies in capitals are missed,** since Greek capitals are written without accents.
   `ΚΡΑΤΗΣΤΕ ΤΗ ΒΙΒΛΙΟΘΗΚΗ ΑΝΟΙΧΤΗ` neither pairs with `Κρατήστε τη βιβλιοθήκη ανοιχτή` nor carries it
   as a letter. README.md warns of such misses in Turkish and Thai, which were seen too, but not in
   Greek.
6. **Stray signs raise `with_own_text`.** An untouched copy counts as having own text if it ends with
   an email's `>` or a zero-width space on a line of its own, or has `！！！` for the letter's `！`.
7. **One large campaign is costly.** 30,000 close copies of a 250-word letter took 52 s to join and
   2.2 GB of disk, and `groups` then took 9 s. The pairs grow with the square of the copies.
8. **The public's control characters reach the terminal.** `responses` prints an `ESC [2J`, which
   clears the screen, just as it came.
9. **A removed letter can still be read** in letters.log, which matters if a private file was stored
   by mistake.

## 2027-01-08, at b7d2747

**One bug found: a slow join.** No pair, group or campaign was wrong, and no data was lost.

### Bug: a second `join` takes minutes if the new responses share a footer
This writes 2,000 early responses, and 100,000 later ones from a website that adds a line to each:

    import itertools, random
    random.seed(1)
    words = [f"w{n}" for n in range(20000)]
    weights = list(itertools.accumulate(1 / (n + 1) for n in range(20000)))
    footer = " Submitted via HaveYourSay. Unsubscribe: www.haveyoursay.example/optout"
    for name, count, end in ("early", 2000, ""), ("late", 100000, footer):
        with open(f"{name}.csv", "w") as file:
            print("id,text", file=file)
            for n in range(count):
                text = random.choices(words, cum_weights=weights, k=random.randint(150, 300))
                print(f"{name}{n},{' '.join(text)}{end}", file=file)

Then run:

    akin init s && akin add s early.csv && akin join s
    akin add s late.csv && time akin join s

- **The right answer** is `102000 joined, 0 waiting, 0 pairs`, in seconds. README.md says that you
  can add more responses at any time and join just those, and gives 7 s for 100,000. Joining all
  102,000 at once takes 6 s, and so do `reindex` and `join` on this store.
- **The program** printed that line after 117 s on four cores. Nothing in its output or in README.md
  says that a `reindex` would save the wait.

One shared word that the early responses lack is enough: with just ` HaveYourSay` it took 59 s, and
with no footer 6 s. With 30 such words, on responses of 50 to 300 words, it took 279 s against 7 s.
SPEC.md fixes the word order for an index's life, so a cure has to keep that rule.

### What else was tried
- `campaigns` and `passages` against a separate model of README.md's rules, on 1,500 random stores at
  four shares each, with ties, and letters replaced and removed. All 157,000 rows matched.
- 2,336 runs with an I/O error, a full disk, an interrupted call or Ctrl-C at one system call, in
  `add`, `join`, `reindex`, `add-letter`, `remove-letter`, `pairs` and `passages`. Each store was
  left as it was before or after the command, and a second run finished the job.
- Closed and full standard streams, non-blocking and named pipes, file size limits, odd paths and
  letters' names, and a backup copied over a newer store.
- Builds of three earlier releases, taking turns with this one on the same store.
- A 4.6 GB CSV added and exported, a 3.5 GB batch of pairs, 3 million empty responses, 1,000 letters,
  and batches of one.

### For the owner to decide
These were seen too, and aren't in the list above. The worst come first.

1. **An opponent who quotes a letter is counted in its campaign.** With the letter `Please keep our
   library open. We do not want a van. Children study there every day.`, the response `This leaflet
   is nonsense. Please keep our library open. We do not want a van. Close it.` is in it at 64%.
   `passages` shows the objection, but README.md doesn't warn that `campaigns` isn't a count of
   supporters.
2. **A repeated heading row is stored for good as a response.** With one response in each file,
   `cat a.csv b.csv | akin add s -` says `3 added`. The extra one has the id `id` and the text `text`.
3. **More languages' copies are missed than README.md names.** Each of these pairs of spellings made
   a short copy neither a pair nor part of its campaign: Romanian `ș ț` and `ş ţ`, Persian `ک ی` and
   Arabic `ك ي`, Malayalam `ൻ` and its older encoding, Uzbek `oʻ` and `o'`, Hebrew `׳` and `'`, and
   Arabic with and without the stretching `ـ`. NOTES.md's "the way a letter is encoded" covers only
   the forms that Unicode's normalization makes the same.
4. **Joining at a low figure costs far more than trying it.** NOTES.md's open question suggests
   joining at the lowest figure of interest. On 100,000 responses, `join` took 4 s at 80%, 25 s at
   50% and 110 s at 30%. On the 80% store, `groups --threshold 30` gave the same groups in 2 s.
5. **`status` gives an outdated index's totals with no warning.** Join `Keep the Blue Badge™ for 1½
   hours` and `Keep the Blue Badge for 1 1/2 hours` with the release at 81a49f0. This one then says
   `waiting: 0` and `pairs: 0`, though they're a pair. `pairs` refuses, as documented. Does
   NOTES.md's rule 7 cover `status`?
6. **A letter in UTF-16 with no byte-order mark is accepted,** if it's in ASCII characters, and its
   campaign then has no responses, even with exact copies in the store.
7. **A writer's own ` [...] ` looks just like the mark between two passages.**
8. **NOTES.md's "alphabetical" is code-point order,** so `words` lists `zebra` before `école`.
