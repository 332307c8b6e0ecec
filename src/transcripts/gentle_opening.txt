=== Round 1 of 2, turn 1 of 10 ===

     horse                     for you  for Mabel
  a  Thistle  bay 0            -        -
  b  Flint    bay 2       **   -        -
  c  Drift    black 1     *    -        -
  d  Ivy      black 3     ***  -        -
  e  Heather  black 3     ***  -        -
  f  Chester  chestnut 1  *    -        -
  g  Sorrel   chestnut 3  ***  -        -
  h  Nettle   gray 0           -        -
  i  Fennel   gray 1      *    -        -
  j  Poppy    gray 2      **   -        -

This herd goes to Mabel, and 6 of it will come back to you.
Keep which horse?
You put down your brush. The game is left unfinished.
