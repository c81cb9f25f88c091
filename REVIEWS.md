# Reviews

## 2027-01-07, at 182ec77 (after `--restart`)
**No bug was found.**

### What was tried
- **Whole runs.** About 10,000 random ones, with mixes of `--restart`, `--from`, `--pin` and `--moves`,
  against a separate count of the scores, layouts, fresh starts, moves, clumsiest words and saved
  file. The writing had ties, long words, stray apostrophes, odd Unicode, no white space, and sizes
  at the edges of a piece and a batch. That count shared Stet's folding, which was checked apart:
  every character is typed the same in either case, and composed or decomposed.
- **Tight limits and seeds.** `--moves 2` found the best exchange in 90 runs of 90. A seed repeats on
  one, two or four cores, and under valgrind, which has no AVX-512.
- **Files.** A layout cut at every byte, doubled, reached through links, replaced during a run, and
  saved by 20 runs at once. Writing cut inside a character, from a slow pipe, from a terminal, and
  from the program itself. Each option at its edges.
- **Size.** Up to 90 MB of one word, apostrophes, accents, base64, Chinese or tied words took about
  2 s at most. A million generations, or a population of a million, took seconds.

### For the owner to decide
None of these breaks a rule, but each could hurt a user.
1. **A run that's stopped early saves nothing.** After Ctrl-C in
   `-g 10000000 --restart 1000 --save z.keys`, no layout is drawn or saved. Nor is one saved if
   `| head -1` closes the output during the table. Runs are longer now, so should Ctrl-C hand over
   the best so far? Today the way back is to run the printed seed again.
2. **`--save` replaces any layout, without a word.** If you forget `--from`, then
   `-s 2 -g 0 --save mine.keys` puts a layout that scores 971,357 over one that scores about
   535,000. And if you edit the file during `--from mine.keys --save mine.keys`, your edit is lost.
   Both exit with 0. Should it keep the old layout, or refuse a file that has changed?
3. **A `--save` into a missing folder only fails after the breeding.** The winner is drawn and the
   exit code is 2, as the ticket asked, but you have to type the layout in or run it again.
4. **A small `--restart` makes a run worse.** With `-s 1 -g 1000`, the winner scores 526,655 without
   it, 627,909 with `--restart 10` and 722,235 with `--restart 1`. Neither README.md nor the help
   says to leave each start a few hundred generations.
5. **More characters have no key than the three under Limits.** Icelandic þ has none, though ð is
   typed as d, so "Þetta" is scored as "etta". Nor have ﬅ, º, ª, ɽ or ɦ. The run does count them.
6. **UTF-16 with no byte-order mark isn't refused** if it's all ASCII, since that's valid UTF-8 too.
   "Back" is scored as "b a c k". The only signs are a large count of characters with no key, and
   "No word is clumsy on it."
7. **A layout file with a byte-order mark is refused** by `--from` and `--save`, as NOTES.md says.
   Some Windows editors add one. The message from `--from` names it, but that from `--save` doesn't.
8. **Two kinds of input cost more memory than README.md suggests.** A 3 GB file that's given to
   `--from` or `--save` by mistake is read whole, into 3 GB, before it's refused. And 90 MB of
   writing with no white space took 940 MB.
