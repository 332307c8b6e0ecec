=== Round 2 of 2, turn 9 of 10 ===

  stables   You                Mabel      Otto     Wren
  bay       0 1 1 1 2 3 3 5 6  3 3 3 3 4  2 3 4    3
  black     1 1 2              2 2 4      1 2 3 4  1 2 2 3 3 4
  chestnut  1 2 3              0 1 2 3    1 2 3 4  0 1 2 3
  gray      1 1 3              1 2 3 4    0 1 2 3  0 1 2 3
  pearl     -                  0 1        1        0
  gold      -                  -          1 3      2 2
  points    31                 51         57       44

     horse                    for you  for Wren
  a  Minnow   black 1     *   +5       +2        gained 1 dapple
  b  Cricket  chestnut 2  **  -        +3        as you left it

The horse that you don't keep gets your dapple, and goes to Wren.
The points for Wren count that dapple.
Keep which horse?
You put down your brush. The game is left unfinished.
To go on from here, start it with these options:
--seed -9223372036854775808 --gentle --moves ababababababababababababababababab
