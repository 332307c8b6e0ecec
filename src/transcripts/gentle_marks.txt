=== Round 1 of 2, turn 5 of 10 ===

  stables   You    Mabel  Otto  Wren
  bay       -      0 2 4  1 3   1 1 3
  black     -      -      1     1
  chestnut  0 0 3  -      -     -
  gray      1      -      -     -
  pearl     -      0      1     -
  gold      -      -      -     -
  points    4      2      6     4

     horse                     for you  for Mabel
  a  Maple   black 4     ****  -        -          gained 1 dapple
  b  Minnow  black 3     ***   -        -          as you left it
  c  Nettle  chestnut 0        +5       -          as you left it
  d  River   chestnut 3  ***   +4       -          as you left it
  e  Ziggy   gray 0            -        -          as you left it
  f  Olive   gray 3      ***   -        -          as you left it

This herd goes to Mabel, and 2 of it will come back to you.
Keep which horse?

With Wren, and back in 1 turn. As you left them:
  Cedar    black 1
  Magpie   black 2
  Bramble  chestnut 0
  Jasper   gray 0
  Drift    gray 1
  Indigo   gray 2

With Otto, and back in 2 turns. As you left them:
  Domino  bay 1
  Holly   black 1
  Ivy     chestnut 0
  Dancer  chestnut 2
  Gale    gray 0
  Clover  gray 1

With Mabel, and back in 3 turns. As you left them:
  Flint   black 1
  Ember   black 2
  Yarrow  black 2
  Lupin   chestnut 3
  Amber   gray 2
  Bonnie  gray 3

     horse                     for you  for Mabel
  a  Maple   black 4     ****  -        -          gained 1 dapple
  b  Minnow  black 3     ***   -        -          as you left it
  c  Nettle  chestnut 0        +5       -          as you left it
  d  River   chestnut 3  ***   +4       -          as you left it
  e  Ziggy   gray 0            -        -          as you left it
  f  Olive   gray 3      ***   -        -          as you left it

This herd goes to Mabel, and 2 of it will come back to you.
Keep which horse?

     horse               would set up
  a  Maple   black 4     black 4 +4!
  b  Minnow  black 3     black 3 +4!
  c  Nettle  chestnut 0  chestnut 0 +6!
  d  River   chestnut 3  chestnut 3 +5!
  e  Ziggy   gray 0      gray 2 +7!, gray 0 +4!
  f  Olive   gray 3      gray 2 +7!, gray 3 +4!

Each is a horse to look for, and what it would then add.
A ! marks one that you've seen, and that could come back to you.

     horse                     for you  for Mabel
  a  Maple   black 4     ****  -        -          gained 1 dapple
  b  Minnow  black 3     ***   -        -          as you left it
  c  Nettle  chestnut 0        +5       -          as you left it
  d  River   chestnut 3  ***   +4       -          as you left it
  e  Ziggy   gray 0            -        -          as you left it
  f  Olive   gray 3      ***   -        -          as you left it

This herd goes to Mabel, and 2 of it will come back to you.
Keep which horse?
You put down your brush. The game is left unfinished.
To go on from here, start it with these options:
  --seed 2 --gentle --moves gffaeaed
