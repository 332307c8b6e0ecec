=== Round 1 of 2, turn 1 of 10 ===

     horse                    for you  for Mabel
  a  Cedar    bay 0           -        -
  b  Daisy    bay 0           -        -
  c  Sorrel   bay 0           -        -
  d  Cricket  black 0         -        -
  e  Sage     black 1     *   -        -
  f  Quill    black 2     **  -        -
  g  Cocoa    chestnut 1  *   -        -
  h  Comet    gray 0          -        -
  i  Basil    gray 0          -        -
  j  Dancer   gray 1      *   -        -

This herd goes to Mabel, and 6 of it will come back to you.
Keep which horse?

You keep Cedar (bay 0).
You dapple Daisy (now bay 1).
Mabel keeps Reed (gray 2).
Otto keeps Maple (pearl 1) for +6.
Wren keeps Willow (chestnut 0).

=== Round 1 of 2, turn 2 of 10 ===

  stables   You  Mabel  Otto  Wren
  bay       0    -      -     -
  black     -    -      -     -
  chestnut  -    -      -     0
  gray      -    2      -     -
  pearl     -    -      1     -
  gold      -    -      -     -
  points    0    0      6     0

     horse                    for you  for Mabel
  a  Breeze  bay 2       **   -        -
  b  Briar   black 0          -        -
  c  Scout   black 0          -        -
  d  Toffee  black 1     *    -        -
  e  Drift   chestnut 0       -        -
  f  Waffle  gray 0           -        -
  g  Marble  gray 1      *    -        -
  h  Storm   gray 3      ***  -        -
  i  Badger  pearl 0          +2       +2

This herd goes to Mabel, and 5 of it will come back to you.
Keep which horse?

You keep Breeze (bay 2).
You dapple Briar (now black 1).
Mabel keeps Dancer (gray 1).
Otto keeps Pickle (black 1).
Wren keeps Acorn (chestnut 2).

=== Round 1 of 2, turn 3 of 10 ===

  stables   You  Mabel  Otto  Wren
  bay       0 2  -      -     -
  black     -    -      1     -
  chestnut  -    -      -     0 2
  gray      -    1 2    -     -
  pearl     -    -      1     -
  gold      -    -      -     -
  points    0    0      6     0

     horse                     for you  for Mabel
  a  Bramble  bay 3       ***  -        -
  b  Hazel    bay 3       ***  -        -
  c  Pippin   black 0          -        -
  d  Bonnie   black 3     ***  -        -
  e  Lark     chestnut 1  *    -        -
  f  Ginger   gray 1      *    -        +4
  g  Sparrow  pearl 0          +2       +2
  h  River    gold 2      **   +2       +2

This herd goes to Mabel, and 4 of it will come back to you.
Keep which horse?
You put down your brush. The game is left unfinished.
To go on from here, start it with these options:
  --seed 3 --moves abab
