=== Round 1 of 2, turn 1 of 10 ===

     horse                     for you  for Mabel
  a  Thistle  bay 0            -        -
  b  Flint    bay 2       **   -        -
  c  Drift    black 1     *    -        -
  d  Ivy      black 3     ***  -        -
  e  Heather  black 3     ***  -        -
  f  Chester  chestnut 1  *    -        -
  g  Sorrel   chestnut 3  ***  -        -
  h  Nettle   gray 0           -        -
  i  Fennel   gray 1      *    -        -
  j  Poppy    gray 2      **   -        -

This herd goes to Mabel, and 6 of it will come back to you.
Keep which horse?

     horse                    for Mabel  if it comes back
  b  Flint    bay 2 > 3       -          -
  c  Drift    black 1 > 2     -          -
  d  Ivy      black 3 > 4     -          -
  e  Heather  black 3 > 4     -          -
  f  Chester  chestnut 1 > 2  -          -
  g  Sorrel   chestnut 3 > 4  -          -
  h  Nettle   gray 0 > 1      -          -
  i  Fennel   gray 1 > 2      -          -
  j  Poppy    gray 2 > 3      -          -

You're keeping Thistle. Dapple which horse?

You're keeping Thistle (bay 0), and dappling Flint (to bay 3).
Press Enter to pass the herd, or type back.

You: 0 points

Mabel: 0 points

Otto: 0 points

Wren: 0 points

You're keeping Thistle (bay 0), and dappling Flint (to bay 3).
Press Enter to pass the herd, or type back.
You put down your brush. The game is left unfinished.
