Read 73 letters. The seed is 1.
Took 2 characters with no key for spaces.

generation  best score
         0         590
     2,000         505
     4,000         505
     6,000         505
     8,000         505
    10,000         505
    12,000         505
    14,000         505
    16,000         505
    18,000         505
    20,000         505

The best of 640,001 layouts scores 505, against 590 for your layout.

           index   middle  ring    little
         ┌───────┬───────┬───────┬───────┐
     top │  U q  │  L p  │  B j  │  . '  │
         ├───────┼───────┼───────┼───────┤
    home │  A s  │  ␣ n  │  T w  │  O m  │
         ├───────┼───────┼───────┼───────┤
   lower │  E f  │  H c  │  R y  │  I ,  │
         ├───────┼───────┼───────┼───────┤
  bottom │  G ?  │  V -  │  K z  │  D x  │
         └───────┴───────┴───────┴───────┘
Tap a key for its left character, and hold it for its right one. ␣ is the space.

Moved 2 characters.
b from bottom little tap to top ring tap
d from top ring tap to bottom little tap

clumsiest words  uses  penalty  per stroke  worst pair
i'm                 1       21         7.0  i': the little finger moves 2 rows
box                 1       14         4.7  ox: the little finger moves 2 rows
six                 1       11         3.7  ix: the little finger moves 1 row
bring               1       18         3.6  br: the ring finger moves 2 rows
minutes             1       23         3.3  mi: the little finger moves 1 row
bus                 1        9         3.0  us: the index finger moves 1 row
books               1       12         2.4  ok: a jump of 2 rows
room                1        6         1.5  ro: a jump of 1 row
back                1        5         1.3  ac: a jump of 1 row
bob                 1        3         1.0  bo: a jump of 1 row
