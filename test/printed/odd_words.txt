Read 88 letters. The seed is 2.

generation  best score
         0         586

The best of 1 layout scores 586, against 586 for your layout.

           index   middle  ring    little
         ┌───────┬───────┬───────┬───────┐
     top │  U q  │  L p  │  D j  │  . '  │
         ├───────┼───────┼───────┼───────┤
    home │  A s  │  ␣ n  │  T w  │  O m  │
         ├───────┼───────┼───────┼───────┤
   lower │  E f  │  H c  │  R y  │  I ,  │
         ├───────┼───────┼───────┼───────┤
  bottom │  G ?  │  V -  │  K z  │  B x  │
         └───────┴───────┴───────┴───────┘
Tap a key for its left character, and hold it for its right one. ␣ is the space.

Moved 0 characters.

clumsiest words            uses  penalty  per stroke  worst pair
dogs                          1       18         4.5  gs: the index finger moves 2 rows
pneumonoultramicroscopic…     1      120         2.7  eu: the index finger moves 2 rows
rock'n'roll                   1       26         2.4  k': a jump of 3 rows
back                          2        8         2.0  ba: a jump of 2 rows
well                          1        8         2.0  el: a jump of 2 rows
as                            1        2         1.0  as: the same key twice
known                         1        5         1.0  kn: a jump of 2 rows
tis                           1        3         1.0  ti: a jump of 1 row
of                            1        1         0.5  of: a jump of 1 row
to                            1        1         0.5  to: a roll toward the little finger
