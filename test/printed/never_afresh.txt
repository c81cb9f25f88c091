Read 73 letters. The seed is 5.
Took 2 characters with no key for spaces.

generation  best score
         0         687
        25         485
        50         447
        75         424
       100         405
       125         388
       150         384
       175         384
       200         383
       225         376
       250         376

Started afresh 0 times.
The best of 8,032 layouts scores 376, against 787 in alphabetical order.

           index   middle  ring    little
         ┌───────┬───────┬───────┬───────┐
     top │  Y ,  │  W '  │  M q  │  A j  │
         ├───────┼───────┼───────┼───────┤
    home │  B i  │  ␣ c  │  N u  │  S g  │
         ├───────┼───────┼───────┼───────┤
   lower │  T e  │  O l  │  . r  │  H x  │
         ├───────┼───────┼───────┼───────┤
  bottom │  K f  │  D -  │  V ?  │  P z  │
         └───────┴───────┴───────┴───────┘
Tap a key for its left character, and hold it for its right one. ␣ is the space.

clumsiest words  uses  penalty  per stroke  worst pair
you                 1        7         2.3  yo: a jump of 2 rows
at                  1        4         2.0  at: a jump of 2 rows
books               1       10         2.0  ks: a jump of 2 rows
back                1        7         1.8  ck: a jump of 2 rows
room                1        7         1.8  om: a jump of 2 rows
minutes             1        9         1.3  nu: the same key twice
soon                1        5         1.3  oo: the same key twice
bob                 1        3         1.0  bo: a jump of 1 row
box                 1        3         1.0  bo: a jump of 1 row
bring               1        5         1.0  br: a jump of 1 row
