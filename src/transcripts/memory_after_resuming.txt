=== Round 1 of 2, turn 5 of 10 ===

  stables   You    Mabel  Otto   Wren
  bay       0 2 3  2      -      -
  black     1      -      3      0 2 3
  chestnut  -      1 2    2 3 4  -
  gray      -      -      -      3
  pearl     -      -      -      -
  gold      -      3      -      -
  points    0      6      7      0

     horse                     for you  for Mabel
  a  Thistle  bay 1       *    +12      -          gained 1 dapple
  b  Heather  black 3     ***  -        -          as you left it
  c  Chester  chestnut 3  ***  -        +7         gained 1 dapple
  d  Nettle   gray 0           -        -          as you left it
  e  Fennel   gray 1      *    -        -          as you left it
  f  Poppy    gray 2      **   -        -          as you left it

This herd goes to Mabel, and 2 of it will come back to you.
Keep which horse?

With Wren, and back in 1 turn. As you left them:
  Barley   black 1
  Dusty    black 0
  Biscuit  black 1
  Fern     black 1
  Lupin    gray 1
  Cedar    gray 3

With Otto, and back in 2 turns. As you left them:
  Ziggy   bay 5
  Marble  black 0
  Amber   black 1
  Domino  chestnut 1
  Olive   chestnut 3
  Jasper  gray 0

With Mabel, and back in 3 turns. As you left them:
  Truffle  bay 3
  Meadow   bay 1
  Rusty    bay 2
  Bonnie   black 2
  Magpie   chestnut 2
  Button   gold 2

     horse                     for you  for Mabel
  a  Thistle  bay 1       *    +12      -          gained 1 dapple
  b  Heather  black 3     ***  -        -          as you left it
  c  Chester  chestnut 3  ***  -        +7         gained 1 dapple
  d  Nettle   gray 0           -        -          as you left it
  e  Fennel   gray 1      *    -        -          as you left it
  f  Poppy    gray 2      **   -        -          as you left it

This herd goes to Mabel, and 2 of it will come back to you.
Keep which horse?

     horse                 for Mabel       if it comes back
  a  Thistle  bay 1 > 2    improves to +4  spoils +12 to +4
  b  Heather  black 3 > 4  -               -
  d  Nettle   gray 0 > 1   -               -
  e  Fennel   gray 1 > 2   -               -
  f  Poppy    gray 2 > 3   -               -

You're keeping Chester. Dapple which horse?

You're keeping Chester (chestnut 3), and dappling Thistle (to bay 2).
Press Enter to pass the herd, or type back.

You keep Nettle (gray 0).
You dapple Fennel (now gray 2).
Mabel keeps Magpie (chestnut 2) for +4.
Otto keeps Amber (black 1).
Wren keeps Fern (black 1) for +12.

=== Round 1 of 2, turn 6 of 10 ===

  stables   You    Mabel  Otto   Wren
  bay       0 2 3  2      -      -
  black     1      -      1 3    0 1 2 3
  chestnut  -      1 2 2  2 3 4  -
  gray      0      -      -      3
  pearl     -      -      -      -
  gold      -      3      -      -
  points    0      10     7      12

     horse                  for you  for Mabel
  a  Barley   black 2  **   -        -          gained 1 dapple
  b  Dusty    black 0       -        -          as you left it
  c  Biscuit  black 3  ***  -        -          gained 2 dapples
  d  Lupin    gray 1   *    -        -          as you left it
  e  Cedar    gray 3   ***  -        -          as you left it

This herd goes to Mabel, and 1 of it will come back to you.
Keep which horse?
You put down your brush. The game is left unfinished.
To go on from here, start it with these options:
  --seed 7 --moves cfabbadade
