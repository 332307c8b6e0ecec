=== Round 2 of 2, turn 3 of 10 ===

  stables   You      Mabel    Otto       Wren
  bay       1 2 3 4  2 2 3 3  0 0        1 3 3 3
  black     -        0 0 0 2  1 2 3 4 6  -
  chestnut  1 1 1 2  2 2      3 3 3      5
  gray      2 3 3    -        2 2        0 0 0 1 2 3 3
  pearl     -        0 1      -          -
  gold      3        -        -          -
  points    31       29       29         25

     horse                     for you  for Wren
  a  Minnow   black 1     *    -        -
  b  Echo     black 2     **   -        -
  c  Chester  chestnut 2  **   +4       -
  d  Pepper   chestnut 3  ***  +2       -
  e  Holly    gray 0           -        +6
  f  Daisy    gray 3      ***  +5       +4
  g  Barley   pearl 0          +2       +2
  h  Waffle   gold 1      *    +2       +2

This herd goes to Wren, and 4 of it will come back to you.
Keep which horse?

     horse                would set up
  a  Minnow   black 1     black 1 +4!
  b  Echo     black 2     bay 2 +10!, bay 5 +5, black 2 +4
  c  Chester  chestnut 2  chestnut 2 +5
  d  Pepper   chestnut 3  chestnut 0 +5!, chestnut 4 +5
  e  Holly    gray 0      gray 1 +8, gray 0 +4
  f  Daisy    gray 3      gray 3 +6
  g  Barley   pearl 0     -
  h  Waffle   gold 1      -

Each is a horse to look for, and what it would then add.
A ! marks one that you've seen, and that could come back to you.

     horse                     for you  for Wren
  a  Minnow   black 1     *    -        -
  b  Echo     black 2     **   -        -
  c  Chester  chestnut 2  **   +4       -
  d  Pepper   chestnut 3  ***  +2       -
  e  Holly    gray 0           -        +6
  f  Daisy    gray 3      ***  +5       +4
  g  Barley   pearl 0          +2       +2
  h  Waffle   gold 1      *    +2       +2

This herd goes to Wren, and 4 of it will come back to you.
Keep which horse?

You keep Daisy (gray 3) for +5.
You dapple Holly (now gray 1).
Mabel keeps Willow (chestnut 2) for +5.
Otto keeps Comet (pearl 1) for +6.
Wren keeps Button (bay 1) for +4.

=== Round 2 of 2, turn 4 of 10 ===

  stables   You      Mabel    Otto       Wren
  bay       1 2 3 4  2 2 3 3  0 0        1 1 3 3 3
  black     -        0 0 0 2  1 2 3 4 6  -
  chestnut  1 1 1 2  2 2 2    3 3 3      5
  gray      2 3 3 3  -        2 2        0 0 0 1 2 3 3
  pearl     -        0 1      1          -
  gold      3        -        -          -
  points    36       34       35         29

     horse                    for you  for Wren
  a  Amber    black 2     **  -        -
  b  Biscuit  black 1     *   -        -
  c  Breeze   chestnut 0      +2       -
  d  Kestrel  chestnut 0      +2       -
  e  Acorn    chestnut 2  **  +4       -
  f  Fern     gray 0          -        +6
  g  Cricket  gray 2      **  +4       +1

This herd goes to Wren, and 3 of it will come back to you.
Keep which horse?

With Mabel, and back in 1 turn. As you left them:
  Sorrel  bay 2
  Blaze   black 0
  Cedar   black 1
  Scout   black 3
  Poppy   chestnut 0
  Cinder  gray 2
  Cocoa   gray 4

With Otto, and back in 2 turns. As you left them:
  Rowan    bay 0
  Truffle  bay 2
  Sage     black 1
  Yarrow   black 3
  Lupin    chestnut 1
  Nettle   gold 2
  Ivy      gold 2

With Wren, and back in 3 turns. As you left them:
  Minnow   black 1
  Echo     black 2
  Chester  chestnut 2
  Pepper   chestnut 3
  Holly    gray 1
  Barley   pearl 0
  Waffle   gold 1

     horse                    for you  for Wren
  a  Amber    black 2     **  -        -
  b  Biscuit  black 1     *   -        -
  c  Breeze   chestnut 0      +2       -
  d  Kestrel  chestnut 0      +2       -
  e  Acorn    chestnut 2  **  +4       -
  f  Fern     gray 0          -        +6
  g  Cricket  gray 2      **  +4       +1

This herd goes to Wren, and 3 of it will come back to you.
Keep which horse?

     horse                would set up
  a  Amber    black 2     bay 2 +10!, bay 5 +5, black 2 +4!
  b  Biscuit  black 1     black 1 +4!
  c  Breeze   chestnut 0  chestnut 3 +5!
  d  Kestrel  chestnut 0  chestnut 3 +5!
  e  Acorn    chestnut 2  chestnut 2 +5!
  f  Fern     gray 0      gray 1 +7!
  g  Cricket  gray 2      gray 2 +5!

Each is a horse to look for, and what it would then add.
A ! marks one that you've seen, and that could come back to you.

     horse                    for you  for Wren
  a  Amber    black 2     **  -        -
  b  Biscuit  black 1     *   -        -
  c  Breeze   chestnut 0      +2       -
  d  Kestrel  chestnut 0      +2       -
  e  Acorn    chestnut 2  **  +4       -
  f  Fern     gray 0          -        +6
  g  Cricket  gray 2      **  +4       +1

This herd goes to Wren, and 3 of it will come back to you.
Keep which horse?
You put down your brush. The game is left unfinished.
To go on from here, start it with these options:
  --seed 5 --moves hgafeaaebacaabcabajhgffe
