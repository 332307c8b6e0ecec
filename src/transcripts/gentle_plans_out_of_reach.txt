=== Round 2 of 2, turn 7 of 10 ===

  stables   You          Mabel      Otto       Wren
  bay       0 1 1 2 4 6  1 1 1 3 3  2 3 4      0 1 2 4
  black     1 2 2 3 4 4  2 2 2 2    2          1 2 2
  chestnut  1 4          1 1 1 1    2 2 2 2 4  0 1 2 3
  gray      2 4          1 4        1 1 1 1    0 1 2 3
  pearl     -            -          0 1        1
  gold      -            3          1          -
  points    29           49         47         41

     horse                    for you  for Wren
  a  Pickle  black 3     ***  +2       +3        gained 3 dapples
  b  Drift   black 3     ***  +2       +3        as you left it
  c  Cinder  chestnut 1  *    +4       -         as you left it
  d  Scout   gold 2      **   +2       +2        as you left it

This herd goes to Wren, and won't come back.
Keep which horse?

With Mabel, and back in 1 turn. As you left them:
  Juniper  black 3
  Meadow   gray 0
  Acorn    gray 0
  Button   gray 2

With Otto, and back in 2 turns. As you left them:
  Magpie  chestnut 1
  Briar   gray 2
  Comet   gray 2
  Basil   pearl 0

With Wren, and back in 3 turns. As you left them:
  Rusty    black 4
  Apple    chestnut 3
  Thistle  gray 3
  River    gold 2

     horse                    for you  for Wren
  a  Pickle  black 3     ***  +2       +3        gained 3 dapples
  b  Drift   black 3     ***  +2       +3        as you left it
  c  Cinder  chestnut 1  *    +4       -         as you left it
  d  Scout   gold 2      **   +2       +2        as you left it

This herd goes to Wren, and won't come back.
Keep which horse?

     horse               would set up
  a  Pickle  black 3     gray 3 +2
  b  Drift   black 3     gray 3 +2
  c  Cinder  chestnut 1  -
  d  Scout   gold 2      -

Each is a horse to look for, and what it would then add.
A ! marks one that you've seen, and that could come back to you.

     horse                    for you  for Wren
  a  Pickle  black 3     ***  +2       +3        gained 3 dapples
  b  Drift   black 3     ***  +2       +3        as you left it
  c  Cinder  chestnut 1  *    +4       -         as you left it
  d  Scout   gold 2      **   +2       +2        as you left it

This herd goes to Wren, and won't come back.
Keep which horse?
You put down your brush. The game is left unfinished.
To go on from here, start it with these options:
  --seed 0 --gentle --moves ababababababababababababababab
