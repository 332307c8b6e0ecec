=== Round 1 of 2, turn 3 of 10 ===

  stables   You  Mabel  Otto  Wren
  bay       0    2      -     -
  black     1    -      -     0
  chestnut  -    -      2 3   -
  gray      -    -      -     3
  pearl     -    -      -     -
  gold      -    3      -     -
  points    0    6      0     0

     horse                     for you  for Mabel
  a  Ziggy   bay 4       ****  -        -
  b  Ginger  bay 3       ***   -        -
  c  Marble  black 0           -        -
  d  Amber   black 1     *     +4       -
  e  Domino  chestnut 1  *     -        -
  f  Ember   chestnut 1  *     -        -
  g  Olive   chestnut 3  ***   -        -
  h  Jasper  gray 0            -        -

This herd goes to Mabel, and 4 of it will come back to you.
Keep which horse?

     horse                   for Mabel  if it comes back
  b  Ginger  bay 3 > 4       -          improves to +4
  c  Marble  black 0 > 1     -          improves to +4
  d  Amber   black 1 > 2     -          spoils +4 to +0
  e  Domino  chestnut 1 > 2  -          -
  f  Ember   chestnut 1 > 2  -          -
  g  Olive   chestnut 3 > 4  -          -
  h  Jasper  gray 0 > 1      -          -

You're keeping Ziggy. Dapple which horse?

You're keeping Ziggy (bay 4), and dappling Ginger (to bay 4).
Press Enter to pass the herd, or type back.
You put down your brush. The game is left unfinished.
To go on from here, start it with these options:
  --seed 7 --moves cfab
