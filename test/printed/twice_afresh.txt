Read 73 letters. The seed is 7.
Took 2 characters with no key for spaces.

generation  best score
         0         772
       401         363
       802         352
     1,203         347
     1,604         347
     2,005         347
     2,406         347
     2,807         343
     3,208         341
     3,609         341
     4,001         340

Started afresh 2 times.
The best of 28,028 layouts scores 340, against 787 in alphabetical order.

           index   middle  ring    little
         ┌───────┬───────┬───────┬───────┐
     top │  H '  │  I ?  │  M r  │  E v  │
         ├───────┼───────┼───────┼───────┤
    home │  ␣ n  │  O t  │  S u  │  B x  │
         ├───────┼───────┼───────┼───────┤
   lower │  K p  │  . ,  │  A g  │  Y f  │
         ├───────┼───────┼───────┼───────┤
  bottom │  W d  │  C z  │  L q  │  - j  │
         └───────┴───────┴───────┴───────┘
Tap a key for its left character, and hold it for its right one. ␣ is the space.

clumsiest words  uses  penalty  per stroke  worst pair
my                  1        5         2.5  my: a jump of 2 rows
room                1        5         1.3  oo: the same key twice
away                1        4         1.0  wa: a jump of 1 row
books               1        5         1.0  oo: the same key twice
can                 1        3         1.0  ca: a jump of 1 row
is                  1        2         1.0  is: a jump of 1 row
of                  1        2         1.0  of: a jump of 1 row
six                 1        3         1.0  ix: a jump of 1 row
bring               1        4         0.8  ng: a jump of 1 row
back                1        3         0.8  ba: a jump of 1 row
