Read 73 letters. The seed is 3.
Took 2 characters with no key for spaces.

generation  best score
         0         590
     2,000         514
     4,000         514
     6,000         514
     8,000         514
    10,000         514
    12,000         514
    14,000         514
    16,000         514
    18,000         514
    20,000         514

The best of 640,001 layouts scores 514, against 590 for your layout.

           index   middle  ring    little
         ┌───────┬───────┬───────┬───────┐
     top │  U q  │  L p  │  D j  │  . '  │
         ├───────┼───────┼───────┼───────┤
    home │  A s  │  ␣ b  │  T w  │  O m  │
         ├───────┼───────┼───────┼───────┤
   lower │  E f  │  N c  │  R y  │  I ,  │
         ├───────┼───────┼───────┼───────┤
  bottom │  G ?  │  V -  │  K z  │  H x  │
         └───────┴───────┴───────┴───────┘
Tap a key for its left character, and hold it for its right one. ␣ is the space.

Moved 3 characters.
b from bottom little tap to home middle hold
h from lower middle tap to bottom little tap
n from home middle hold to lower middle tap

clumsiest words  uses  penalty  per stroke  worst pair
i'm                 1       21         7.0  i': the little finger moves 2 rows
box                 1       13         4.3  ox: the little finger moves 2 rows
six                 1       11         3.7  ix: the little finger moves 1 row
minutes             1       25         3.6  mi: the little finger moves 1 row
bus                 1       10         3.3  us: the index finger moves 1 row
books               1       11         2.2  ok: a jump of 2 rows
the                 2        6         2.0  th: a jump of 2 rows
room                1        6         1.5  ro: a jump of 1 row
back                1        4         1.0  ac: a jump of 1 row
can                 1        3         1.0  an: a jump of 1 row
