=== Round 1 of 2, turn 6 of 10 ===

  stables   You    Mabel  Otto       Wren
  bay       -      1 2    -          -
  black     -      -      -          0 2 2 3 3
  chestnut  1 1 3  -      1 2 2 2 3  -
  gray      3 3    1      -          -
  pearl     -      0      -          -
  gold      -      3      -          -
  points    8      8      11         8

     horse                    for you  for Mabel
  a  Cricket  bay 2       **  -        +4         gained 2 dapples
  b  Rowan    bay 2       **  -        +4         as you left it
  c  Gale     black 0         -        -          as you left it
  d  Holly    chestnut 2  **  +3       -          gained 1 dapple
  e  Aspen    gray 1      *   -        +4         as you left it

This herd goes to Mabel, and 1 of it will come back to you.
Keep which horse?

The coach would play d e.
  Keep Holly (chestnut 2) for +3.
  Dapple Aspen (to gray 2).
    for Mabel: spoils +4 to +0
    if it comes back: improves to +5

     horse                    for you  for Mabel
  a  Cricket  bay 2       **  -        +4         gained 2 dapples
  b  Rowan    bay 2       **  -        +4         as you left it
  c  Gale     black 0         -        -          as you left it
  d  Holly    chestnut 2  **  +3       -          gained 1 dapple
  e  Aspen    gray 1      *   -        +4         as you left it

This herd goes to Mabel, and 1 of it will come back to you.
Keep which horse?
You put down your brush. The game is left unfinished.
To go on from here, start it with these options:
  --seed 48 --moves fdifeheafd
