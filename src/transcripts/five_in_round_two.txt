=== Round 2 of 2, turn 6 of 10 ===

  stables   You      Mabel    Otto             Wren
  bay       1 1 5    2 3 5    3 3 3            5
  black     0 1 2 3  1 2 2 3  1 3 4            0 1 2 3
  chestnut  3        2        0 0 1 3 3 3 4 4  0 0 1 2
  gray      3 3 3 4  1 1 1 2  -                0 0 0 0 2 2
  pearl     -        0 1      1                -
  gold      2 2 4    1        -                -
  points    31       36       32               38

     horse                    for you  for Wren
  a  Toffee   bay 0           -        -         as you left it
  b  Marble   chestnut 2  **  -        +1        gained 1 dapple
  c  Heather  chestnut 1  *   -        +1        as you left it
  d  Misty    chestnut 2  **  -        +1        as you left it
  e  Bonnie   gray 2      **  +2       +5        gained 1 dapple

This herd goes to Wren, and 1 of it will come back to you.
Keep which horse?

     horse                    for Wren        if it comes back
  a  Toffee   bay 0 > 1       -               spoils +5 to +0
  b  Marble   chestnut 2 > 3  improves to +5  spoils +4 to +0
  c  Heather  chestnut 1 > 2  +1 either way   improves to +4
  d  Misty    chestnut 2 > 3  improves to +5  spoils +4 to +0

The horse that comes back has to gain a dapple on its way.
The points if it comes back count that dapple.
You're keeping Bonnie. Dapple which horse?
You put down your brush. The game is left unfinished.
To go on from here, start it with these options:
  --seed 128 --moves jbbcabgcedebdacabadabfedfcec
