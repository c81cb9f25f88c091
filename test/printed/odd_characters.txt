Read 50 letters. The seed is 1.
Took 6 characters with no key for spaces.

generation  best score
         0         374

The best of 1 layout scores 374, against 374 for your layout.

           index   middle  ring    little
         ┌───────┬───────┬───────┬───────┐
     top │  U q  │  L p  │  D j  │  . '  │
         ├───────┼───────┼───────┼───────┤
    home │  A s  │  ␣ n  │  T w  │  O m  │
         ├───────┼───────┼───────┼───────┤
   lower │  E f  │  H c  │  R y  │  I ,  │
         ├───────┼───────┼───────┼───────┤
  bottom │  G ?  │  V -  │  K z  │  B x  │
         └───────┴───────┴───────┴───────┘
Tap a key for its left character, and hold it for its right one. ␣ is the space.

Moved 0 characters.

clumsiest words  uses  penalty  per stroke  worst pair
box                 1       24         8.0  bo: the little finger moves 2 rows
keyboard            1       30         3.8  bo: the little finger moves 2 rows
strasse             1       24         3.4  tr: the ring finger moves 1 row
aesop's             1       22         3.1  ae: the index finger moves 1 row
cafe                1       12         3.0  af: the index finger moves 1 row
said                1        8         2.0  id: a jump of 2 rows
zoe                 1        6         2.0  zo: a jump of 2 rows
don't               1        5         1.0  do: a jump of 1 row
it's                1        4         1.0  t': a jump of 1 row
first               1        3         0.6  fi: a roll toward the little finger
