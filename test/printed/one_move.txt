Read 11 letters. The seed is 2.

generation  best score
         0          98
         1          98
         2          98
         3          98

The best of 97 layouts scores 98, against 98 for your layout.

           index   middle  ring    little
         ┌───────┬───────┬───────┬───────┐
     top │  U q  │  L p  │  B j  │  . '  │
         ├───────┼───────┼───────┼───────┤
    home │  A s  │  ␣ n  │  T w  │  O m  │
         ├───────┼───────┼───────┼───────┤
   lower │  E f  │  H c  │  R y  │  I ,  │
         ├───────┼───────┼───────┼───────┤
  bottom │  G ?  │  V -  │  K z  │  D x  │
         └───────┴───────┴───────┴───────┘
Tap a key for its left character, and hold it for its right one. ␣ is the space.

Moved 0 characters.

clumsiest words  uses  penalty  per stroke  worst pair
boxes               1       24         4.8  ox: the little finger moves 2 rows
six                 1       11         3.7  ix: the little finger moves 1 row
big                 1        6         2.0  bi: a jump of 2 rows
