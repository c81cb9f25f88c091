Made up 100,015 letters. The seed is 1.

generation  best score
         0     957,564
        25     658,301
        50     584,048
        75     557,340
       100     553,831
       125     546,229
       150     543,422
       175     539,624
       200     538,018
       225     538,018
       250     534,953

The best of 8,032 layouts scores 534,953, against 1,131,334 in alphabetical order.

           index   middle  ring    little
         ┌───────┬───────┬───────┬───────┐
     top │  U q  │  L p  │  D j  │  . '  │
         ├───────┼───────┼───────┼───────┤
    home │  A s  │  ␣ n  │  T w  │  O m  │
         ├───────┼───────┼───────┼───────┤
   lower │  E f  │  H c  │  R y  │  I ,  │
         ├───────┼───────┼───────┼───────┤
  bottom │  G ?  │  V -  │  K z  │  B x  │
         └───────┴───────┴───────┴───────┘
Tap a key for its left character, and hold it for its right one. ␣ is the space.

clumsiest words  uses  penalty  per stroke  worst pair
box                22       24         8.0  bo: the little finger moves 2 rows
i'm                29       21         7.0  i': the little finger moves 2 rows
again              57       27         5.4  ag: the index finger moves 2 rows
garden             34       32         5.3  ga: the index finger moves 2 rows
equal              21       25         5.0  eq: the index finger moves 2 rows
family             27       28         4.7  fa: the index finger moves 1 row
job                17       14         4.7  ob: the little finger moves 2 rows
began              45       23         4.6  ga: the index finger moves 2 rows
heard              30       23         4.6  rd: the ring finger moves 2 rows
us                 58        9         4.5  us: the index finger moves 1 row
