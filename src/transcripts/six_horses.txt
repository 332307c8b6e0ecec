=== Round 1 of 2, turn 5 of 10 ===

  stables   You  Mabel  Otto  Wren
  bay       2 2  -      -     2 2
  black     -    -      -     -
  chestnut  -    -      1     1 3
  gray      -    0 0    0 1   -
  pearl     -    0      1     -
  gold      2 3  2      -     -
  points    12   8      6     4

     horse                     for you  for Mabel
  a  Pickle   black 1     *    -        -          gained 1 dapple
  b  Scout    black 1     *    -        -          as you left it
  c  Poppy    black 1     *    -        -          as you left it
  d  Fern     chestnut 2  **   -        -          gained 1 dapple
  e  Kestrel  gray 2      **   -        -          gained 1 dapple
  f  Thistle  gray 3      ***  -        -          as you left it

This herd goes to Mabel, and 2 of it will come back to you.
Keep which horse?

     horse                    for Mabel  if it comes back
  b  Scout    black 1 > 2     -          spoils +4 to +0
  c  Poppy    black 1 > 2     -          spoils +4 to +0
  d  Fern     chestnut 2 > 3  -          -
  e  Kestrel  gray 2 > 3      -          -
  f  Thistle  gray 3 > 4      -          -

You're keeping Pickle. Dapple which horse?
You put down your brush. The game is left unfinished.
To go on from here, start it with these options:
  --seed 4 --moves jdidaeac
