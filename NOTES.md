# Notes

## Open questions
None.

## Rules that must always hold
1. Every letter has exactly one way to be typed, and no way of typing gives two letters.
2. A score is a whole number, and is exactly what I'd get by counting the whole writing stroke by
   stroke. No pair is missed or charged twice where two blocks meet. It may be worked out on a digest
   of the writing, so long as the mapping, comparing and totaling use vector instructions.
3. The best layout never gets worse from one generation to the next, even across a fresh start, so the
   winner never scores worse than the layout that I started from.
4. The keyboard that's drawn is the winner. The score and the words beside it are its own, and a saved
   layout reads back as that very keyboard.
5. The same writing, options and seed give me the same keyboard again.
6. In the winner, no pinned character has moved, and no more have moved than I allowed.
7. No layout that was bred before a fresh start is a parent after it.
8. The counts of layouts and of fresh starts are exact.
9. A run never saves over a change that I made before it began to save.
10. If it says "can't save", it has left my file as it was.
11. Writing with a zero byte is never scored.

## Other rules
- Case and accents are ignored, so É is typed as e, and ß as ss. A common ligature, such as æ or ﬁ, is
  typed as its letters, and a full-width character as the ordinary one.
- An accent is any combining mark that takes no room of its own, such as a tone mark or a tie.
- These are typed as `'`, and no others: `'` itself, the curly ‘ and ’ (U+2018, U+2019), the modifier
  letters ʻ and ʼ (U+02BB, U+02BC), the prime ′ (U+2032) and the full-width ＇ (U+FF07). Double quotes
  and the backtick have no key.
- These are typed as `-`, and no others: `-` itself, the hyphens ‐ and ‑ (U+2010, U+2011), the figure,
  en and em dashes ‒ – — (U+2012 to U+2014), the minus − (U+2212) and the full-width － (U+FF0D).
- A run of white space and characters with no key, such as digits, is typed as one space, or as
  nothing at either end of the writing.
- Invisible characters, such as a soft hyphen, are dropped.
- With no `--seed`, each run picks a new seed and prints it.
- Generation 0 is shown with up to ten later generations, including the last.
- A population has room for at least 2 layouts. Of those with the same score, only the oldest
  lives on. The count of layouts tried includes any repeats.
- A fresh start carries on with the seed's random numbers, so each one is different. With `--from`,
  the scout starts afresh too.
- A word is a run of letters, with any apostrophes inside it. A hyphen splits it.
- The ten clumsiest words are those with the most penalty per stroke, counting only the pairs inside
  the word, and no effort. A tie goes to the more common word, and then to alphabetical order. A word
  with no penalty isn't listed, and a long one is shown by its first 24 characters.
- A penalty per stroke is compared exactly, and shown to the nearest tenth. A half is rounded up.
- A layout file's first mistake is the first that's met in reading it from left to right. Only too
  few rows has no line. An accented letter or a CR with no LF is a mistake.
- `--save` refuses a folder, a device, a pipe, a file of only white space and a file that it can't
  read. It looks again after breeding, and the save fails if the file has become one of those, or
  anything else that isn't a layout.
- A `--save` path that ends in a slash names a folder, so it's always refused. A link that leads into
  a missing folder only fails when the winner is saved.
- Only the `--save` file's bytes say whether it has changed. So an edit that's undone doesn't count,
  and respelling the same layout does.
- `--pin` takes the next argument even if it starts with `-`. It may be empty, or given several
  times. The space has to be spelled `_` or `␣`, so a plain one gives exit code 2.
- For `--pin`, a pipe, a device or a link to a file counts as an existing file, and a name that can't
  be looked up doesn't. That's reported before any other fault in the pins, and before a missing `--from`.
- If a run has several faults, the first of these is reported: the options, the `--from` file, the
  `--save` file, the writing.
