# keybreed
Imagine a pocket keyboard with only sixteen keys, on which each key types one character when it's
tapped and another when it's held. keybreed chooses which characters go where, to suit the way you
write. It breeds about 8,000 layouts on your writing, draws the most comfortable one, and shows the
words that are clumsiest to type on it.

## Try it
Build the program with `stet build`, and go to it with `cd tmp`. Then put some of your own writing in
a file. These two lines will do for now, though a few pages give a better layout.

```sh
cat > chat.txt <<'END'
Back soon, Bob. My bus is six minutes away, at the stop.
Can you bring the box of books? I'm in room 12.
END
```

Breed a layout for it, and save the winner in mine.keys. `--seed 1` makes your run the same as this one.

```sh
./main chat.txt --seed 1 --save mine.keys
```

It prints a table of its progress, and then the winner. A *score* says how awkward your writing is to
type on a layout, so lower is better.

```text
The best of 8,032 layouts scores 352, against 787 in alphabetical order.

           index   middle  ring    little
         ┌───────┬───────┬───────┬───────┐
     top │  P l  │  E ?  │  . h  │  T g  │
         ├───────┼───────┼───────┼───────┤
    home │  ␣ n  │  O u  │  S f  │  B x  │
         ├───────┼───────┼───────┼───────┤
   lower │  K '  │  I c  │  A y  │  M ,  │
         ├───────┼───────┼───────┼───────┤
  bottom │  Q v  │  W -  │  R j  │  Z d  │
         └───────┴───────┴───────┴───────┘
Tap a key for its left character, and hold it for its right one. ␣ is the space.

clumsiest words  uses  penalty  per stroke  worst pair
at                  1        5         2.5  at: a jump of 2 rows
room                1        8         2.0  ro: a jump of 2 rows
bring               1        8         1.6  br: a jump of 2 rows
…
```

Once you've learned that layout, you can improve it without having to learn a new one. This run
starts from it, moves at most four characters, and leaves e, t, a and the space where they are.

```sh
./main chat.txt --seed 1 --from mine.keys --moves 4 --pin eta_ --save mine.keys
```

```text
The best of 8,001 layouts scores 346, against 352 for your layout.
…
Moved 4 characters.
g from top little hold to bottom little tap
k from lower index tap to home index hold
n from home index hold to lower index tap
z from bottom little tap to top little hold
```

The improved layout is now in mine.keys.

```sh
cat mine.keys
```

```text
pl e? .h tz
_k ou sf bx
n' ic ay m,
qv w- rj gd
```

## The keyboard and the score
One hand works four rows of four keys, with a finger for each column. A tap or a hold of one key is a
*stroke*, so there are 32 strokes, for the 26 letters, the space and `. , ' ? -`. A score is the sum
of these charges over all of your writing.

| Each stroke's effort | Charge |
|-|-|
| In the top, home, lower or bottom row | 2, 0, 1 or 3 |
| With the index, middle, ring or little finger | 0, 0, 1 or 2 |
| Held | 4 |

| Each neighboring pair's penalty | Charge |
|-|-|
| The same key twice | 2 |
| One finger moves to another key | 8 |
| The next finger is nearer the little one | 1 |
| The keys are 1, 2 or 3 rows apart, whichever the fingers | 1, 4 or 8 |

## Options
The writing is a UTF-8 file, or standard input if you name `-`. If you name none, the program makes up
a sample of about 100,000 letters.

| Option | What it does |
|-|-|
| `-g N`, `--generations N` | It breeds N generations, or 250 by default. |
| `-p N`, `--population N` | It tries N layouts in each generation, or 32 by default. |
| `-s N`, `--seed N` | It repeats the run that printed this seed. |
| `--save FILE` | It writes the winner to a layout file. |
| `--from FILE` | It starts from the layout in this file. With `-g 0`, it only scores that layout. |
| `--pin CHARS` | It keeps these characters on their strokes. It needs `--from`. |
| `--moves N` | It lets at most N characters move. It needs `--from`, and works with `--pin`. |
| `--restart N` | It starts afresh after every N generations. |

### Starting from your layout
A layout file has a line for each row, top first, and four keys on each line, index finger first. A key
is its tapped character and then its held one, with `_` for the space. If you write one by hand, it may
also have capitals, `␣`, extra spaces and tabs, blank lines, CRLF or no last newline. `--pin` spells its
characters in the same way.

With `--from`, the run starts from your layout alone, and yours wins unless another scores strictly
lower. A character that the writing never uses only moves to make way for one that it does use.

If no writing is named, a `--pin` value that's the name of an existing file is refused, since that's
what `--pin $PINS chat.txt` comes to when `$PINS` is empty. A folder doesn't count, so `--pin .` works.
Other slips, such as a swallowed `-` or a mistyped name, can't be told from real pins.

### Starting afresh
A run soon settles, so a long one does better with many beginnings. On the made-up sample,
`-s 1 -g 100000` sticks at a score of 526,655, and adding `--restart 1000` takes it to 507,881.

`--restart N`, from 1 up, starts afresh after generations N, 2N, 3N and so on, but never after the last.
The population is replaced by one that's made as generation 0 is. That has the alphabetical layout and
newly shuffled ones, or with `--from`, your layout alone. `--pin` and `--moves` still go by your file.

- The best layout so far is remembered, but never bred from again. The progress table shows its
  score, and it wins unless a later one scores strictly lower.
- A fresh start isn't a generation, so `-g` is still the total. The row for generation N is from
  before the fresh start that follows it.
- The run says how many times it started afresh, and counts each fresh start's layouts. So
  `-g 10 -p 32 --restart 3` starts afresh 3 times and tries 448 layouts, or 324 with `--from`.

## When something goes wrong
The exit code is 1 if the writing isn't UTF-8, has a zero byte anywhere (as UTF-16 does) or has no
letters. A zero byte gets the same message as bad UTF-8. The code is also 1 if the `--from` file isn't a
layout, and the message then gives its first mistake. It's 2 for a wrong option, a file that can't be
read, or any of these faults in saving.

- `--save` replaces only an empty file or a layout, and refuses any other before it reads the writing.
  A path whose folder is missing, or is a file, is refused then too, and no folder is made.
- If the file holds other bytes than when the run began, or has appeared since, the run leaves it alone,
  and says "can't save" and that it changed. One that was deleted is made again. A change in the very
  instant of saving, even by another run, isn't caught.
- A save that fails after the breeding still shows the winner. "Can't save" means that the run left the
  file as it was. If the winner did reach the file, the run says that it "was saved, but the disk
  reported an error", and if it can't tell, that it "may have been replaced".

## Limits
- Breeding doesn't try every layout, so it can miss the best that's allowed. In trials with
  `--moves 6`, 27 runs in 60 reached the best known score in 250 generations, and 58 did in 2,000.
- Too small a `--restart` does harm, so leave each start a few hundred generations. With
  `-s 1 -g 100000`, an N of 50 scores 537,303, which is worse than no fresh starts, and 250 scores 508,961.
- A run that's stopped during breeding, by Ctrl-C or a closed output, saves nothing. To get its winner,
  run it again with the seed that it printed.
- `--save` replaces even a better layout, without a word. If you name the same file for `--from`, the
  winner can't score worse than it on that run's writing.
- Markup is scored as writing, so give it plain prose. Links and HTML put "https" and "nbsp" among the
  clumsiest words, and a ruled line counts as that many strokes of `-`.
- Some characters that you might expect to have a key don't, and are typed as spaces. They include
  styled letters such as 𝐛𝐨𝐥𝐝, raised and circled ones, and `þ ɽ ɦ º ª Ⅳ ﬅ ﬆ … ´`. So "Þetta" is scored
  as "etta", "wait…what" as "wait what", and "don´t" as two words. The run says how many
  characters had no key.
- A layout file with a byte-order mark, which some Windows editors add, is refused. The message from
  `--from` names the mark, but that from `--save` doesn't.
- Writing with no white space takes several times its size in memory, as much as 940 MB for 90 MB. A
  layout file is read whole, so a huge file that's given to `--from` or `--save` by mistake fills as
  much memory before it's refused.
- The population has no cap, and costs about 140 bytes of memory for each layout, or 200 with `--from`.
  One of billions runs until memory is gone.
- On an x86-64 processor without AVX2, the scores are exact, but the scorer maps and compares a byte
  at a time. No real processor of that kind has been tried.

## What's proved, and what's only tested
What's proved holds for every input, while what's only tested holds for the cases that were tried.
The proofs cover calls that return, so they don't rule out a crash or an endless loop. They start once
your options and layout have been read.

**Layouts and scores**
- It's proved that each character has exactly one stroke, and that a score is exactly the
  stroke-by-stroke count, for any layout and any writing.
- It's only tested that the charges are those in the tables above, and that the scorer uses vector
  instructions.

**Reading your writing**
- It's proved that each piece is accepted just when it's UTF-8 with no zero byte. It's then typed by the
  rules for capitals, accents, gaps and invisible characters in src/typing.stet, wherever it was cut,
  and the characters with no key are counted exactly.
- It's only tested that all of it is read, once and in order, and that a failed read stops the run. So
  are counting the letters, finding the unused characters and making up the sample. Beyond ASCII, the
  proof takes Stet's word for what each character stands for, and that's only tested too.

**Breeding**
- It's proved that the best layout never gets worse, even across a fresh start, and that each layout is
  kept with its own score. Without `--from`, the best is never worse than alphabetical order, and a
  child passes screening just when it would earn a place in the population as it stands.
- It's proved that fresh starts come just when you asked and owe nothing to earlier layouts, that their
  count is exact, and that the count of layouts is what your options add up to.
- It's only tested that breeding improves on anything, that a seed repeats a run, and that as many
  layouts are tried as are counted. So are which layouts join and leave the population (even a new
  best), screening with `--from`, and that looking ahead skips only generations that change nothing.
- It's only tested that a fresh start is made just as generation 0 is, and that `--restart` changes
  nothing before the first one.

**Starting from your layout**
- It's proved that no pinned character moves, that no more move than you allowed, and that an unused
  one only makes way for a used one. The winner is your layout, or else scores strictly lower.
- It's only tested that the right files are opened, which characters `--pin` names, and that a `--pin`
  that names a file is refused.

**What's printed**
- It's proved that the run's best layout, bred on the writing that was read, is the one that's handed
  over to be drawn and to have its words judged. The scores that are handed to the progress table never
  rise, and the last is the winner's.
- It's proved that each word of your writing is on a shortlist with all its uses, unless it has no
  penalty or ten others on the list are clumsier. The list has no other words.
- The printing itself is only tested: the drawing, the list of moves, every number and the exit codes.
  So are which characters make up a word, and picking and ordering the ten words from the shortlist.

**Saving**
- It's proved that what's saved is the winner, and reads back as the very same layout. The file is only
  written if a last check finds it missing, or with the bytes that it had before your layout was read.
- That check itself is only tested. So are that the file does get written, whole or not at all, that a
  failed save's message is true, and what happens with a missing folder or a deleted file. A layout
  file's looser spellings and its mistakes are only tested too.

`stet prove --thorough` checks the proofs. The claims are beside the code, and their lemmas are in
src/proofs/. `stet test --thorough --scripts` runs the tests, and needs `--thorough` to build the vector
code. The scripts only run the code for your own processor, though test/vectors.py also reads that for
AVX2 and AVX-512. It's skipped without x86-64 Linux and objdump, as test/failing_disk.py is without
strace.

## How it works
src/main.stet has the course of a run, and is the place to start reading.

In each generation, the better layouts are likelier to be parents. A child takes one or two columns
from one parent and the rest from the other, and then swaps two characters, keys, rows or columns.
The best of the parents and children live on.

With `--from`, a child's characters are sent back to their own strokes until it obeys the limits
(src/origin.stet). Three children in four then come from a *scout*, a line of descent that keeps
starting afresh from your layout, so that tight limits don't stall the breeding (src/scout.stet).

Four things make it fast.

- **Reading.** The cores share the writing in pieces, and count how often each character follows each
  other (src/reading.stet, src/writing.stet). The counts become a *digest*, a string of about 900
  characters that has each different pair of neighbors once, with the number of times to charge for it
  (src/digest.stet).
- **Scoring.** Vector instructions map the digest to fingers and rows 64 characters at a time, compare
  the neighbors and total their penalties (src/score.stet). So a layout takes about as long to score
  on a book as on a page.
- **Breeding.** Every child is crossed and scored in vectors (src/brood.stet), and only the few that
  might live on are made into layouts. Once the population has settled, four cores score many
  generations at once, each from its own place in the seed's random numbers (src/lookahead.stet).
- **Clumsy words.** Vector instructions pass over the words that ten others already beat
  (src/shortlist.stet, src/windows.stet). For that the writing is kept, at two thirds of a byte for
  each character.

These were timed on four shared cores with AVX-512. With only AVX2, the second took 44 ms.

| Run | Time | Memory |
|-|-|-|
| The made-up sample, with 8,032 layouts | 11 ms | 2.6 MB |
| A million letters, with 160,032 layouts | 12 ms | 4.5 MB |
| 80 million letters, with 8,032 layouts | 110 ms | 86 MB |

With `--from`, every child is made, on one core, so 8,001 layouts take 16 ms and 640,001 take a second.
