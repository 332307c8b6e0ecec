=== Round 1 of 2, turn 7 of 10 ===

  stables   You        Mabel    Otto   Wren
  bay       -          3        2 2 3  3 3
  black     0 0 1 2 3  1 1 2 2  2 2    -
  chestnut  -          -        -      -
  gray      2          -        -      0 1 1 2
  pearl     -          -        0      -
  gold      -          3        -      -
  points    12         14       10     11

     horse                      for you  for Mabel
  a  Fennel   bay 4       ****  -        -          gained 1 dapple
  b  Lupin    chestnut 1  *     -        -          as you left it
  c  Nettle   chestnut 2  **    -        -          as you left it
  d  Bramble  gray 1      *     -        -          gained 1 dapple

This herd goes to Mabel, and won't come back.
Keep which horse?

With Wren, and back in 1 turn. As you left them:
  Rusty    bay 4
  Truffle  chestnut 0
  Dusty    chestnut 2
  Button   gold 2

With Otto, and back in 2 turns. As you left them:
  Clover  bay 2
  Storm   black 4
  Olive   chestnut 3
  Bonnie  gray 1

With Mabel, and back in 3 turns. As you left them:
  Breeze   bay 5
  Sparrow  chestnut 0
  Magpie   gray 1
  Hazel    gray 2

     horse                      for you  for Mabel
  a  Fennel   bay 4       ****  -        -          gained 1 dapple
  b  Lupin    chestnut 1  *     -        -          as you left it
  c  Nettle   chestnut 2  **    -        -          as you left it
  d  Bramble  gray 1      *     -        -          gained 1 dapple

This herd goes to Mabel, and won't come back.
Keep which horse?

     horse                would set up
  a  Fennel   bay 4       bay 4 +4!
  b  Lupin    chestnut 1  chestnut 1 +4!
  c  Nettle   chestnut 2  chestnut 2 +4!, bay 2 +2!
  d  Bramble  gray 1      gray 3 +7!, gray 0 +7, gray 1 +4!

Each is a horse to look for, and what it would then add.
A ! marks one that you've seen, and that could come back to you.

     horse                      for you  for Mabel
  a  Fennel   bay 4       ****  -        -          gained 1 dapple
  b  Lupin    chestnut 1  *     -        -          as you left it
  c  Nettle   chestnut 2  **    -        -          as you left it
  d  Bramble  gray 1      *     -        -          gained 1 dapple

This herd goes to Mabel, and won't come back.
Keep which horse?

The coach would play d a.
  Keep Bramble (gray 1).
  Dapple Fennel (to bay 5).

     horse                      for you  for Mabel
  a  Fennel   bay 4       ****  -        -          gained 1 dapple
  b  Lupin    chestnut 1  *     -        -          as you left it
  c  Nettle   chestnut 2  **    -        -          as you left it
  d  Bramble  gray 1      *     -        -          gained 1 dapple

This herd goes to Mabel, and won't come back.
Keep which horse?
You put down your brush. The game is left unfinished.
To go on from here, start it with these options:
  --seed 12 --moves gaiaeabacdba
