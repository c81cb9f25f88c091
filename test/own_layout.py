#!/usr/bin/env python3
"""Runs the owner's examples of breeding from a layout, and saves where a fake disk can't.

The examples that are quick to run are in src/main.tests.
"""
import os
import tempfile
from pathlib import Path

from common import CHAT, MINE, attempt

PINNED = """\
Read 73 letters. The seed is 3.
Took 2 characters with no key for spaces.

generation  best score
         0         590
     2,000         514
     4,000         514
     6,000         514
     8,000         514
    10,000         514
    12,000         514
    14,000         514
    16,000         514
    18,000         514
    20,000         514

The best of 640,001 layouts scores 514, against 590 for your layout.

           index   middle  ring    little
         ┌───────┬───────┬───────┬───────┐
     top │  U q  │  L p  │  D j  │  . '  │
         ├───────┼───────┼───────┼───────┤
    home │  A s  │  ␣ b  │  T w  │  O m  │
         ├───────┼───────┼───────┼───────┤
   lower │  E f  │  N c  │  R y  │  I ,  │
         ├───────┼───────┼───────┼───────┤
  bottom │  G ?  │  V -  │  K z  │  H x  │
         └───────┴───────┴───────┴───────┘
Tap a key for its left character, and hold it for its right one. ␣ is the space.

Moved 3 characters.
b from bottom little tap to home middle hold
h from lower middle tap to bottom little tap
n from home middle hold to lower middle tap

clumsiest words  uses  penalty  per stroke  worst pair
i'm                 1       21         7.0  i': the little finger moves 2 rows
box                 1       13         4.3  ox: the little finger moves 2 rows
six                 1       11         3.7  ix: the little finger moves 1 row
minutes             1       25         3.6  mi: the little finger moves 1 row
bus                 1       10         3.3  us: the index finger moves 1 row
books               1       11         2.2  ok: a jump of 2 rows
the                 2        6         2.0  th: a jump of 2 rows
room                1        6         1.5  ro: a jump of 1 row
back                1        4         1.0  ac: a jump of 1 row
can                 1        3         1.0  an: a jump of 1 row
"""

TWO_MOVES = """\
Read 73 letters. The seed is 1.
Took 2 characters with no key for spaces.

generation  best score
         0         590
     2,000         505
     4,000         505
     6,000         505
     8,000         505
    10,000         505
    12,000         505
    14,000         505
    16,000         505
    18,000         505
    20,000         505

The best of 640,001 layouts scores 505, against 590 for your layout.

           index   middle  ring    little
         ┌───────┬───────┬───────┬───────┐
     top │  U q  │  L p  │  B j  │  . '  │
         ├───────┼───────┼───────┼───────┤
    home │  A s  │  ␣ n  │  T w  │  O m  │
         ├───────┼───────┼───────┼───────┤
   lower │  E f  │  H c  │  R y  │  I ,  │
         ├───────┼───────┼───────┼───────┤
  bottom │  G ?  │  V -  │  K z  │  D x  │
         └───────┴───────┴───────┴───────┘
Tap a key for its left character, and hold it for its right one. ␣ is the space.

Moved 2 characters.
b from bottom little tap to top ring tap
d from top ring tap to bottom little tap

clumsiest words  uses  penalty  per stroke  worst pair
i'm                 1       21         7.0  i': the little finger moves 2 rows
box                 1       14         4.7  ox: the little finger moves 2 rows
six                 1       11         3.7  ix: the little finger moves 1 row
bring               1       18         3.6  br: the ring finger moves 2 rows
minutes             1       23         3.3  mi: the little finger moves 1 row
bus                 1        9         3.0  us: the index finger moves 1 row
books               1       12         2.4  ok: a jump of 2 rows
room                1        6         1.5  ro: a jump of 1 row
back                1        5         1.3  ac: a jump of 1 row
bob                 1        3         1.0  bo: a jump of 1 row
"""

ONE_MOVE = """\
Read 11 letters. The seed is 2.

generation  best score
         0          98
         1          98
         2          98
         3          98

The best of 97 layouts scores 98, against 98 for your layout.

           index   middle  ring    little
         ┌───────┬───────┬───────┬───────┐
     top │  U q  │  L p  │  B j  │  . '  │
         ├───────┼───────┼───────┼───────┤
    home │  A s  │  ␣ n  │  T w  │  O m  │
         ├───────┼───────┼───────┼───────┤
   lower │  E f  │  H c  │  R y  │  I ,  │
         ├───────┼───────┼───────┼───────┤
  bottom │  G ?  │  V -  │  K z  │  D x  │
         └───────┴───────┴───────┴───────┘
Tap a key for its left character, and hold it for its right one. ␣ is the space.

Moved 0 characters.

clumsiest words  uses  penalty  per stroke  worst pair
boxes               1       24         4.8  ox: the little finger moves 2 rows
six                 1       11         3.7  ix: the little finger moves 1 row
big                 1        6         2.0  bi: a jump of 2 rows
"""

SAMPLE = """\
Made up 100,015 letters. The seed is 1.

generation  best score
         0     534,953

The best of 1 layout scores 534,953, against 534,953 for your layout.

           index   middle  ring    little
         ┌───────┬───────┬───────┬───────┐
     top │  U q  │  L p  │  D j  │  . '  │
         ├───────┼───────┼───────┼───────┤
    home │  A s  │  ␣ n  │  T w  │  O m  │
         ├───────┼───────┼───────┼───────┤
   lower │  E f  │  H c  │  R y  │  I ,  │
         ├───────┼───────┼───────┼───────┤
  bottom │  G ?  │  V -  │  K z  │  B x  │
         └───────┴───────┴───────┴───────┘
Tap a key for its left character, and hold it for its right one. ␣ is the space.

Moved 0 characters.

clumsiest words  uses  penalty  per stroke  worst pair
box                22       24         8.0  bo: the little finger moves 2 rows
i'm                29       21         7.0  i': the little finger moves 2 rows
again              57       27         5.4  ag: the index finger moves 2 rows
garden             34       32         5.3  ga: the index finger moves 2 rows
equal              21       25         5.0  eq: the index finger moves 2 rows
family             27       28         4.7  fa: the index finger moves 1 row
job                17       14         4.7  ob: the little finger moves 2 rows
began              45       23         4.6  ga: the index finger moves 2 rows
heard              30       23         4.6  rd: the ring finger moves 2 rows
us                 58        9         4.5  us: the index finger moves 1 row
"""

CONTROLS = """\
Read 11 letters. The seed is 3.
Took 2 characters with no key for spaces.

generation  best score
         0         122

The best of 1 layout scores 122, against 122 for your layout.

           index   middle  ring    little
         ┌───────┬───────┬───────┬───────┐
     top │  U q  │  L p  │  D j  │  . '  │
         ├───────┼───────┼───────┼───────┤
    home │  A s  │  ␣ n  │  T w  │  O m  │
         ├───────┼───────┼───────┼───────┤
   lower │  E f  │  H c  │  R y  │  I ,  │
         ├───────┼───────┼───────┼───────┤
  bottom │  G ?  │  V -  │  K z  │  B x  │
         └───────┴───────┴───────┴───────┘
Tap a key for its left character, and hold it for its right one. ␣ is the space.

Moved 0 characters.

clumsiest words  uses  penalty  per stroke  worst pair
boxes               1       34         6.8  bo: the little finger moves 2 rows
six                 1       11         3.7  ix: the little finger moves 1 row
big                 1       10         3.3  bi: the little finger moves 1 row
"""


def check(options, expected, text="", exit_code=0):
    result = attempt(*options.split(), text=text)
    assert (result.exit_code, result.stdout) == (exit_code, expected), f"{options}:\n{result.stdout}{result.stderr}"


with tempfile.TemporaryDirectory() as folder:
    os.chdir(folder)
    Path("chat.txt").write_text(CHAT)
    Path("mine.keys").write_text(MINE)

    # Only the built program is held to the limits in package.stet.
    check("--from mine.keys --pin . -g 0 -s 1", SAMPLE)
    os.symlink("chat.txt", "link")
    for pins in ["--pin chat.txt", "--pin=chat.txt --pin .", "--pin . --pin link"]:
        check(f"--from mine.keys {pins} --save mine.keys -s 1", "", exit_code=2)
    assert Path("mine.keys").read_text() == MINE

    check("chat.txt --from mine.keys --pin AcdEfgijkmopqrtuvwxyz_.,'?-e --moves 3 -g 20000 -s 3", PINNED)
    check("chat.txt --from mine.keys --moves 2 --save mine.keys -g 20000 -s 1", TWO_MOVES)
    check("- --from mine.keys --moves 1 -g 3 -s 2", ONE_MOVE, text="Six big boxes\n")

    os.mkdir("keys")
    Path("keys/mine.keys").write_text(MINE)
    check("- --from keys/mine.keys --save keys/new.keys -g 0 -s 3", CONTROLS, text="Six\x01big\x1bboxes\n")
    assert Path("keys/new.keys").read_text() == MINE
    check(
        "chat.txt --from keys/new.keys --save keys/new.keys --moves 2 -g 20000 -s 4",
        TWO_MOVES.replace("The seed is 1.", "The seed is 4."),
    )
    assert Path("keys/new.keys").read_text() == "uq lp bj .'\nas _n tw om\nef hc ry i,\ng? v- kz dx\n"

    os.mkfifo("pipe")
    for name in ["chat.txt", "pipe", ".", "/dev/zero", "nope/best.keys", "nope/", "chat.txt/best.keys"]:
        check(f"chat.txt --save {name}", "", exit_code=2)
    assert Path("chat.txt").read_text() == CHAT and not Path("nope").exists()
