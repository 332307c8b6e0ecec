=== Round 1 of 2, turn 1 of 10 ===

     horse                     for you  for Mabel
  a  Thistle  bay 0            -        -
  b  Flint    bay 2       **   -        -
  c  Drift    black 1     *    -        -
  d  Ivy      black 3     ***  -        -
  e  Heather  black 3     ***  -        -
  f  Chester  chestnut 1  *    -        -
  g  Sorrel   chestnut 3  ***  -        -
  h  Nettle   gray 0           -        -
  i  Fennel   gray 1      *    -        -
  j  Poppy    gray 2      **   -        -

This herd goes to Mabel, and 6 of it will come back to you.
Keep which horse?

     horse                    for Mabel  if it comes back
  a  Thistle  bay 0 > 1       -          -
  b  Flint    bay 2 > 3       -          -
  d  Ivy      black 3 > 4     -          -
  e  Heather  black 3 > 4     -          -
  f  Chester  chestnut 1 > 2  -          -
  g  Sorrel   chestnut 3 > 4  -          -
  h  Nettle   gray 0 > 1      -          -
  i  Fennel   gray 1 > 2      -          -
  j  Poppy    gray 2 > 3      -          -

You're keeping Drift. Dapple which horse?

You're keeping Drift (black 1), and dappling Flint (to bay 3).
Press Enter to pass the herd, or type back.
Press Enter to pass the herd, or type back.

     horse                     for you  for Mabel
  a  Thistle  bay 0            -        -
  b  Flint    bay 2       **   -        -
  c  Drift    black 1     *    -        -
  d  Ivy      black 3     ***  -        -
  e  Heather  black 3     ***  -        -
  f  Chester  chestnut 1  *    -        -
  g  Sorrel   chestnut 3  ***  -        -
  h  Nettle   gray 0           -        -
  i  Fennel   gray 1      *    -        -
  j  Poppy    gray 2      **   -        -

This herd goes to Mabel, and 6 of it will come back to you.
Keep which horse?

     horse                    for Mabel  if it comes back
  a  Thistle  bay 0 > 1       -          -
  b  Flint    bay 2 > 3       -          -
  d  Ivy      black 3 > 4     -          -
  e  Heather  black 3 > 4     -          -
  f  Chester  chestnut 1 > 2  -          -
  g  Sorrel   chestnut 3 > 4  -          -
  h  Nettle   gray 0 > 1      -          -
  i  Fennel   gray 1 > 2      -          -
  j  Poppy    gray 2 > 3      -          -

You're keeping Drift. Dapple which horse?

You're keeping Drift (black 1), and dappling Chester (to chestnut 2).
Press Enter to pass the herd, or type back.

You keep Drift (black 1).
You dapple Chester (now chestnut 2).
Mabel keeps Toffee (gold 3) for +6.
Otto keeps Tansy (chestnut 3).
Wren keeps Pippin (gray 3).

=== Round 1 of 2, turn 2 of 10 ===

  stables   You  Mabel  Otto  Wren
  bay       -    -      -     -
  black     1    -      -     -
  chestnut  -    -      3     -
  gray      -    -      -     3
  pearl     -    -      -     -
  gold      -    3      -     -
  points    0    6      0     0

     horse                     for you  for Mabel
  a  Willow   bay 0            -        -
  b  Barley   black 0          -        -
  c  Dusty    black 0          -        -
  d  Biscuit  black 1     *    +4       -
  e  Fern     black 1     *    +4       -
  f  Yarrow   black 3     ***  -        -
  g  Briar    chestnut 2  **   -        -
  h  Lupin    gray 1      *    -        -
  i  Cedar    gray 3      ***  -        -

This herd goes to Mabel, and 5 of it will come back to you.
Keep which horse?
You put down your brush. The game is left unfinished.
To go on from here, start it with these options:
  --seed 7 --moves cf
