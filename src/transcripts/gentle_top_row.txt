=== Round 1 of 2, turn 4 of 10 ===

  stables   You    Mabel  Otto   Wren
  bay       -      3      1 1 2  0 3 3
  black     -      -      -      -
  chestnut  -      -      -      -
  gray      0 0 2  -      -      -
  pearl     -      -      -      -
  gold      -      2 3    -      -
  points    4      8      4      4

     horse                    for you  for Mabel
  a  Bramble  bay 2       **  -        -
  b  Bonnie   bay 1       *   -        -
  c  Echo     bay 1       *   -        -
  d  Tansy    black 0         -        -
  e  Fern     chestnut 1  *   -        -
  f  Truffle  pearl 0         +2       +2
  g  Fable    gold 2      **  +2       +2

This herd goes to Mabel, and 3 of it will come back to you.
Keep which horse?

     horse                    for Mabel       if it comes back
  b  Bonnie   bay 1 > 2       -               -
  c  Echo     bay 1 > 2       -               improves to +4
  d  Tansy    black 0 > 1     -               -
  e  Fern     chestnut 1 > 2  -               -
  f  Truffle  pearl 0 > 1     improves to +6  improves to +6
  g  Fable    gold 2 > 3      improves to +6  improves to +6

Each gentle rival either keeps the top horse or dapples it.
Its points if it comes back count three more dapples in all.
You're keeping Bramble. Dapple which horse?

With Bramble kept, the coach would play a c.
  Keep Bramble (bay 2).
  Dapple Echo (to bay 2).
    if it comes back: improves to +4

     horse                    for Mabel       if it comes back
  b  Bonnie   bay 1 > 2       -               -
  c  Echo     bay 1 > 2       -               improves to +4
  d  Tansy    black 0 > 1     -               -
  e  Fern     chestnut 1 > 2  -               -
  f  Truffle  pearl 0 > 1     improves to +6  improves to +6
  g  Fable    gold 2 > 3      improves to +6  improves to +6

Each gentle rival either keeps the top horse or dapples it.
Its points if it comes back count three more dapples in all.
You're keeping Bramble. Dapple which horse?
You put down your brush. The game is left unfinished.
To go on from here, start it with these options:
  --seed 1138 --gentle --moves hahagf
