=== Round 1 of 2, turn 6 of 10 ===

  stables   You    Mabel  Otto       Wren
  bay       1      1      1 1 2 2 2  3 3
  black     2      -      -          2 2
  chestnut  -      1 1    -          0
  gray      -      0 0    -          -
  pearl     -      -      -          -
  gold      1 2 3  -      -          -
  points    10     8      13         8

     horse                     for you  for Mabel
  a  Gale     black 2     **   +4       -          gained 2 dapples
  b  Scout    chestnut 1  *    -        +5         gained 1 dapple
  c  Rowan    gray 2      **   -        -          as you left it
  d  Bramble  gray 3      ***  -        -          as you left it
  e  Sorrel   gold 2      **   +2       +2         as you left it

This herd goes to Mabel, and 1 of it will come back to you.
Keep which horse?

     horse                    for Mabel        if it comes back
  b  Scout    chestnut 1 > 2  spoils +5 to +0  -
  c  Rowan    gray 2 > 3      -                -
  d  Bramble  gray 3 > 4      -                -
  e  Sorrel   gold 2 > 3      improves to +6   spoils +6 to +2

The horse that comes back has to gain a dapple on its way.
The points if it comes back count that dapple.
You're keeping Gale. Dapple which horse?
You put down your brush. The game is left unfinished.
To go on from here, start it with these options:
  --seed 169 --moves jihfhfbdcd
