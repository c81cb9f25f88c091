# Reviews

## 2027-01-07, at 182ec77 (after `--restart`)
**No bug was found.**

### What was tried
- **Whole runs.** About 10,000 random ones, with mixes of `--restart`, `--from`, `--pin` and `--moves`,
  against a separate count of the scores, layouts, fresh starts, moves, clumsiest words and saved
  file. The writing had ties, long words, stray apostrophes, odd Unicode, no white space, and sizes
  at the edges of a piece and a batch. That count shared Stet's folding, which was checked apart:
  every character is typed the same in either case, and composed or decomposed.
- **Tight limits and seeds.** `--moves 2` found the best exchange in 90 runs of 90. A seed repeats on
  one, two or four cores, and under valgrind, which has no AVX-512.
- **Files.** A layout cut at every byte, doubled, reached through links, replaced during a run, and
  saved by 20 runs at once. Writing cut inside a character, from a slow pipe, from a terminal, and
  from the program itself. Each option at its edges.
- **Size.** Up to 90 MB of one word, apostrophes, accents, base64, Chinese or tied words took about
  2 s at most. A million generations, or a population of a million, took seconds.

### For the owner to decide
None of these breaks a rule, but each could hurt a user.
1. **A run that's stopped early saves nothing.** After Ctrl-C in
   `-g 10000000 --restart 1000 --save z.keys`, no layout is drawn or saved. Nor is one saved if
   `| head -1` closes the output during the table. Runs are longer now, so should Ctrl-C hand over
   the best so far? Today the way back is to run the printed seed again.
2. **`--save` replaces any layout, without a word.** If you forget `--from`, then
   `-s 2 -g 0 --save mine.keys` puts a layout that scores 971,357 over one that scores about
   535,000. And if you edit the file during `--from mine.keys --save mine.keys`, your edit is lost.
   Both exit with 0. Should it keep the old layout, or refuse a file that has changed?
3. **A `--save` into a missing folder only fails after the breeding.** The winner is drawn and the
   exit code is 2, as the ticket asked, but you have to type the layout in or run it again.
4. **A small `--restart` makes a run worse.** With `-s 1 -g 1000`, the winner scores 526,655 without
   it, 627,909 with `--restart 10` and 722,235 with `--restart 1`. Neither README.md nor the help
   says to leave each start a few hundred generations.
5. **More characters have no key than the three under Limits.** Icelandic þ has none, though ð is
   typed as d, so "Þetta" is scored as "etta". Nor have ﬅ, º, ª, ɽ or ɦ. The run does count them.
6. **UTF-16 with no byte-order mark isn't refused** if it's all ASCII, since that's valid UTF-8 too.
   "Back" is scored as "b a c k". The only signs are a large count of characters with no key, and
   "No word is clumsy on it."
7. **A layout file with a byte-order mark is refused** by `--from` and `--save`, as NOTES.md says.
   Some Windows editors add one. The message from `--from` names it, but that from `--save` doesn't.
8. **Two kinds of input cost more memory than README.md suggests.** A 3 GB file that's given to
   `--from` or `--save` by mistake is read whole, into 3 GB, before it's refused. And 90 MB of
   writing with no white space took 940 MB.

## 2027-01-07, at 3e43825 (a second look at the same code)
**One small bug was found.** It needs a failing disk, and was only seen with an injected fault.

### The bug: a save that's said to have failed can still replace the old layout
- **Input.** With README.md's layout in mine.keys, have the disk fail at the very end of the save:

      strace -o /dev/null -e inject=fsync:error=EIO:when=2 tmp/main -s 2 --save mine.keys

- **The right answer.** Exit code 2 goes with an unchanged mine.keys. README.md says "If saving fails,
  the winner is still shown and the old file is kept", and the ticket said "keep any old file intact".
- **What it did.** It printed `keybreed: can't save: "mine.keys": the system reported an error` and
  exited with 2, but mine.keys now held the winner, which begins `u' rm fj .b`. So you'd believe that
  you still had the old layout. `ENOSPC` in place of `EIO` does the same. The new file is whole.

### What was tried
- **Older processors.** Scratch copies of the program, patched to take this processor for one without
  AVX2, one with only AVX2, and one with AVX-VNNI. A profile showed that each ran its own scorer. In
  1,500 random runs they all printed what the AVX-512 code does, and those on short writing matched a
  plain count too. No real older processor was tried.
- **Failing calls.** 493 runs, each with one system call failing as it read, saved, printed or started
  a thread. Ten showed the bug above. None hung, printed a wrong answer or left part of a layout. Nor
  did 1,500 kills during short runs leave part of one.
- **Places to save.** Read-only and write-only files and folders, a limit on file size, hard links,
  long and non-UTF-8 names, paths such as `a.txt/../a.txt`, and the run's own output.
- **Streams.** Named pipes with a late writer, sockets, non-blocking input and output, a half-read
  standard input, a run that's suspended and resumed, and 100 KB pasted at a terminal.
- **Characters.** 33,578 of them through the built program, against Python's Unicode tables in place
  of Stet's folding.
- **Tight limits.** 600 runs against a search of every allowed layout. With `--moves` 2, 3 and 4, the
  default 250 generations found the best in 189 of 189, 193 of 205 and 173 of 206. With 20,000, all but
  two did. README.md's Limits allow for that.
- **Size.** 9 billion letters, where a pair's count passes 2^32, gave the alphabetical score that's
  worked out by hand, in 21 s. 19,999 fresh starts on 100 MB took under a second.

### For the owner to decide
These follow the eight above, and break no rule.

9. **`--pin` can swallow the name of your writing.** If `$PINS` is empty, then
   `--from mine.keys --pin $PINS chat.txt --save mine.keys` pins the characters of "chat.txt", breeds
   on the made-up sample, and saves that winner over your layout. The only sign is "Made up" in the
   first line. Should `--pin` refuse the name of a file that exists, when no writing is given?
10. **Markup is scored as writing.** Links, HTML and color codes put "https", "nbsp" and "mred" among
    the clumsiest words, and a ruled line counts as that many strokes of `-`. README.md doesn't say
    to give it plain prose.
11. **Styled letters have no key,** such as the 𝐛𝐨𝐥𝐝 and 𝑖𝑡𝑎𝑙𝑖𝑐 ones that are pasted into chat, though
    full-width ones do. Nor have raised or circled letters, or Ⅳ. The run counts them, as in 5.
