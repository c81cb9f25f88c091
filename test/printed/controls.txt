Read 11 letters. The seed is 3.
Took 2 characters with no key for spaces.

generation  best score
         0         122

The best of 1 layout scores 122, against 122 for your layout.

           index   middle  ring    little
         ┌───────┬───────┬───────┬───────┐
     top │  U q  │  L p  │  D j  │  . '  │
         ├───────┼───────┼───────┼───────┤
    home │  A s  │  ␣ n  │  T w  │  O m  │
         ├───────┼───────┼───────┼───────┤
   lower │  E f  │  H c  │  R y  │  I ,  │
         ├───────┼───────┼───────┼───────┤
  bottom │  G ?  │  V -  │  K z  │  B x  │
         └───────┴───────┴───────┴───────┘
Tap a key for its left character, and hold it for its right one. ␣ is the space.

Moved 0 characters.

clumsiest words  uses  penalty  per stroke  worst pair
boxes               1       34         6.8  bo: the little finger moves 2 rows
six                 1       11         3.7  ix: the little finger moves 1 row
big                 1       10         3.3  bi: the little finger moves 1 row
