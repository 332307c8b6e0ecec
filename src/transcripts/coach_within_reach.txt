=== Round 2 of 2, turn 8 of 10 ===

  stables   You            Mabel              Otto             Wren
  bay       2 2 4          1 1 1 2 2 2 3 3 8  0                2 2 3 7
  black     0 0 2 3 3 3 3  0 1 2 3            -                0 1 2 2 3
  chestnut  0 1 1 1 2 3    -                  0 1 2 3 7        0 0 2
  gray      -              3 3                0 0 0 1 1 2 2 2  1 1 1 1 2
  pearl     -              0 1                1                -
  gold      3              -                  2 2              -
  points    45             46                 44               41

     horse                         for you  for Wren
  a  Nutmeg   bay 7       *******  -        +4        gained 2 dapples
  b  Holly    chestnut 2  **       -        -         gained 1 dapple
  c  Sparrow  chestnut 3  ***      -        -         as you left it

This herd goes to Wren, and won't come back.
Keep which horse?

With Mabel, and back in 1 turn. As you left them:
  Lark    black 1
  Minnow  chestnut 1
  Velvet  gray 3

With Otto, and back in 2 turns. As you left them:
  Meadow  gray 2
  Aspen   pearl 2
  Toffee  gold 2

     horse                         for you  for Wren
  a  Nutmeg   bay 7       *******  -        +4        gained 2 dapples
  b  Holly    chestnut 2  **       -        -         gained 1 dapple
  c  Sparrow  chestnut 3  ***      -        -         as you left it

This herd goes to Wren, and won't come back.
Keep which horse?

     horse                would set up
  a  Nutmeg   bay 7       -
  b  Holly    chestnut 2  chestnut 2 +4, chestnut 3 +3, chestnut 4 +3
  c  Sparrow  chestnut 3  chestnut 3 +4, chestnut 2 +3

Each is a horse to look for, and what it would then add.
A ! marks one that you've seen, and that could come back to you.

     horse                         for you  for Wren
  a  Nutmeg   bay 7       *******  -        +4        gained 2 dapples
  b  Holly    chestnut 2  **       -        -         gained 1 dapple
  c  Sparrow  chestnut 3  ***      -        -         as you left it

This herd goes to Wren, and won't come back.
Keep which horse?

The coach would play c a.
  Keep Sparrow (chestnut 3).
  Dapple Nutmeg (to bay 8).
    for Wren: spoils +4 to +0

     horse                         for you  for Wren
  a  Nutmeg   bay 7       *******  -        +4        gained 2 dapples
  b  Holly    chestnut 2  **       -        -         gained 1 dapple
  c  Sparrow  chestnut 3  ***      -        -         as you left it

This herd goes to Wren, and won't come back.
Keep which horse?
You put down your brush. The game is left unfinished.
To go on from here, start it with these options:
  --seed 8 --moves jagaeaeffbdccbacbafbciadcabdabad
