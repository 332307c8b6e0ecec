=== Round 1 of 2, turn 5 of 10 ===

  stables   You    Mabel  Otto   Wren
  bay       0 2 4  2      -      -
  black     1      -      3      0 2 3
  chestnut  -      1 2    2 3 4  -
  gray      -      -      -      3
  pearl     -      -      -      -
  gold      -      3      -      -
  points    0      6      7      0

     horse                     for you  for Mabel
  a  Thistle  bay 1       *    +7       -          gained 1 dapple
  b  Heather  black 3     ***  -        -          as you left it
  c  Chester  chestnut 3  ***  -        +7         gained 1 dapple
  d  Nettle   gray 0           -        -          as you left it
  e  Fennel   gray 1      *    -        -          as you left it
  f  Poppy    gray 2      **   -        -          as you left it

This herd goes to Mabel, and 2 of it will come back to you.
Keep which horse?

     horse                    for Mabel        if it comes back
  b  Heather  black 3 > 4     -                -
  c  Chester  chestnut 3 > 4  spoils +7 to +0  -
  d  Nettle   gray 0 > 1      -                -
  e  Fennel   gray 1 > 2      -                -
  f  Poppy    gray 2 > 3      -                -

You're keeping Thistle. Dapple which horse?

You keep Heather (black 3).
You dapple Chester (now chestnut 4).
Mabel keeps Magpie (chestnut 2) for +4.
Otto keeps Amber (black 1).
Wren keeps Fern (black 1) for +12.

=== Round 1 of 2, turn 6 of 10 ===

  stables   You    Mabel  Otto   Wren
  bay       0 2 4  2      -      -
  black     1 3    -      1 3    0 1 2 3
  chestnut  -      1 2 2  2 3 4  -
  gray      -      -      -      3
  pearl     -      -      -      -
  gold      -      3      -      -
  points    0      10     7      12

     horse                  for you  for Mabel
  a  Barley   black 2  **   +7       -          gained 1 dapple
  b  Dusty    black 0       -        -          as you left it
  c  Biscuit  black 3  ***  +4       -          gained 2 dapples
  d  Lupin    gray 1   *    -        -          as you left it
  e  Cedar    gray 3   ***  -        -          as you left it

This herd goes to Mabel, and 1 of it will come back to you.
Keep which horse?

     horse                 for Mabel  if it comes back
  b  Dusty    black 0 > 1  -          -
  c  Biscuit  black 3 > 4  -          spoils +5 to +0
  d  Lupin    gray 1 > 2   -          -
  e  Cedar    gray 3 > 4   -          -

The horse that comes back has to gain a dapple on its way.
The points if it comes back count that dapple.
You're keeping Barley. Dapple which horse?

With Wren, and back in 1 turn. As you left them:
  Ginger  bay 4
  Marble  black 0
  Domino  chestnut 1
  Olive   chestnut 3
  Jasper  gray 0

With Otto, and back in 2 turns. As you left them:
  Meadow  bay 2
  Rusty   bay 2
  Pickle  bay 2
  Bonnie  black 2
  Button  gold 2

With Mabel, and back in 3 turns. As you left them:
  Thistle  bay 1
  Chester  chestnut 4
  Nettle   gray 0
  Fennel   gray 1
  Poppy    gray 2

     horse                 for Mabel  if it comes back
  b  Dusty    black 0 > 1  -          -
  c  Biscuit  black 3 > 4  -          spoils +5 to +0
  d  Lupin    gray 1 > 2   -          -
  e  Cedar    gray 3 > 4   -          -

The horse that comes back has to gain a dapple on its way.
The points if it comes back count that dapple.
You're keeping Barley. Dapple which horse?

     horse                  for you  for Mabel
  a  Barley   black 2  **   +7       -          gained 1 dapple
  b  Dusty    black 0       -        -          as you left it
  c  Biscuit  black 3  ***  +4       -          gained 2 dapples
  d  Lupin    gray 1   *    -        -          as you left it
  e  Cedar    gray 3   ***  -        -          as you left it

This herd goes to Mabel, and 1 of it will come back to you.
Keep which horse?

     horse                 for Mabel  if it comes back
  a  Barley   black 2 > 3  -          spoils +4 to +0
  c  Biscuit  black 3 > 4  -          -
  d  Lupin    gray 1 > 2   -          -
  e  Cedar    gray 3 > 4   -          -

The horse that comes back has to gain a dapple on its way.
The points if it comes back count that dapple.
You're keeping Dusty. Dapple which horse?

You're keeping Dusty (black 0), and dappling Biscuit (to black 4).
Press Enter to pass the herd, or type back.

You keep Dusty (black 0).
You dapple Biscuit (now black 4).
Mabel keeps Thistle (bay 1).
Otto keeps Bonnie (black 2) for +7.
Wren keeps Jasper (gray 0).

=== Round 1 of 2, turn 7 of 10 ===

  stables   You    Mabel  Otto   Wren
  bay       0 2 4  1 2    -      -
  black     0 1 3  -      1 2 3  0 1 2 3
  chestnut  -      1 2 2  2 3 4  -
  gray      -      -      -      0 3
  pearl     -      -      -      -
  gold      -      3      -      -
  points    0      10     14     12

     horse                      for you  for Mabel
  a  Ginger  bay 5       *****  -        -          gained 1 dapple
  b  Marble  black 0            +4       -          as you left it
  c  Domino  chestnut 3  ***    -        +3         gained 2 dapples
  d  Olive   chestnut 3  ***    -        +3         as you left it

This herd goes to Mabel, and won't come back.
Keep which horse?

     horse                   for Mabel
  b  Marble  black 0 > 1     -
  c  Domino  chestnut 3 > 4  spoils +3 to +0
  d  Olive   chestnut 3 > 4  spoils +3 to +0

You're keeping Ginger. Dapple which horse?
You put down your brush. The game is left unfinished.
To go on from here, start it with these options:
  --seed 7 --moves cfabababbcbc
