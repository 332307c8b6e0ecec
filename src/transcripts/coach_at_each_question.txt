=== Round 1 of 2, turn 5 of 10 ===

  stables   You    Mabel  Otto   Wren
  bay       0 2 3  2      -      -
  black     1      -      3      0 2 3
  chestnut  -      1 2    2 3 4  -
  gray      -      -      -      3
  pearl     -      -      -      -
  gold      -      3      -      -
  points    0      6      7      0

     horse                     for you  for Mabel
  a  Thistle  bay 1       *    +12      -          gained 1 dapple
  b  Heather  black 3     ***  -        -          as you left it
  c  Chester  chestnut 3  ***  -        +7         gained 1 dapple
  d  Nettle   gray 0           -        -          as you left it
  e  Fennel   gray 1      *    -        -          as you left it
  f  Poppy    gray 2      **   -        -          as you left it

This herd goes to Mabel, and 2 of it will come back to you.
Keep which horse?

The coach would play a c.
  Keep Thistle (bay 1) for +12.
  Dapple Chester (to chestnut 4).
    for Mabel: spoils +7 to +0

     horse                     for you  for Mabel
  a  Thistle  bay 1       *    +12      -          gained 1 dapple
  b  Heather  black 3     ***  -        -          as you left it
  c  Chester  chestnut 3  ***  -        +7         gained 1 dapple
  d  Nettle   gray 0           -        -          as you left it
  e  Fennel   gray 1      *    -        -          as you left it
  f  Poppy    gray 2      **   -        -          as you left it

This herd goes to Mabel, and 2 of it will come back to you.
Keep which horse?

     horse                 for Mabel       if it comes back
  a  Thistle  bay 1 > 2    improves to +4  spoils +12 to +4
  b  Heather  black 3 > 4  -               -
  d  Nettle   gray 0 > 1   -               -
  e  Fennel   gray 1 > 2   -               -
  f  Poppy    gray 2 > 3   -               -

You're keeping Chester. Dapple which horse?

With Chester kept, the coach would play c b.
  Keep Chester (chestnut 3).
  Dapple Heather (to black 4).

     horse                 for Mabel       if it comes back
  a  Thistle  bay 1 > 2    improves to +4  spoils +12 to +4
  b  Heather  black 3 > 4  -               -
  d  Nettle   gray 0 > 1   -               -
  e  Fennel   gray 1 > 2   -               -
  f  Poppy    gray 2 > 3   -               -

You're keeping Chester. Dapple which horse?

You're keeping Chester (chestnut 3), and dappling Nettle (to gray 1).
Press Enter to pass the herd, or type back.

     horse                would set up
  a  Thistle  bay 1       -
  b  Heather  black 3     black 2 +7!, black 3 +4
  c  Chester  chestnut 3  chestnut 3 +4!
  d  Nettle   gray 0      gray 0 +4!
  e  Fennel   gray 1      gray 1 +4!
  f  Poppy    gray 2      gray 2 +4

Each is a horse to look for, and what it would then add.
A ! marks one that you've seen, and that could come back to you.

You're keeping Chester (chestnut 3), and dappling Nettle (to gray 1).
Press Enter to pass the herd, or type back.

With Chester kept, the coach would play c b.
  Keep Chester (chestnut 3).
  Dapple Heather (to black 4).

You're keeping Chester (chestnut 3), and dappling Nettle (to gray 1).
Press Enter to pass the herd, or type back.

You keep Chester (chestnut 3). It wears your dapple.
You dapple Nettle (now gray 1).
Mabel keeps Magpie (chestnut 2) for +4.
Otto keeps Amber (black 1).
Wren keeps Fern (black 1) for +12.

=== Round 1 of 2, turn 6 of 10 ===

  stables   You    Mabel  Otto   Wren
  bay       0 2 3  2      -      -
  black     1      -      1 3    0 1 2 3
  chestnut  3      1 2 2  2 3 4  -
  gray      -      -      -      3
  pearl     -      -      -      -
  gold      -      3      -      -
  points    0      10     7      12

     horse                  for you  for Mabel
  a  Barley   black 2  **   -        -          gained 1 dapple
  b  Dusty    black 0       -        -          as you left it
  c  Biscuit  black 3  ***  -        -          gained 2 dapples
  d  Lupin    gray 1   *    -        -          as you left it
  e  Cedar    gray 3   ***  -        -          as you left it

This herd goes to Mabel, and 1 of it will come back to you.
Keep which horse?
You put down your brush. The game is left unfinished.
To go on from here, start it with these options:
  --seed 7 --moves cfabbadacd
