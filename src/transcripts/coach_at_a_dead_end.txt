=== Round 2 of 2, turn 9 of 10 ===

  stables   You            Mabel        Otto               Wren
  bay       1 2 2 2 4      4 4          1 1 1 1 3 6 8      2 7
  black     -              1 1 1        0 0 2 2 2 3 3 3 3  0 1 2
  chestnut  1 1 1 2 2 2    0 1 1 1 2 2  -                  0 1 2 3 5
  gray      0 1 1 1 1 2 2  3 3          3                  0 0 1 1 1 1 2
  pearl     -              0 0 3        -                  1
  gold      -              2 2          3                  -
  points    46             40           49                 44

     horse                      for you  for Wren
  a  Rascal  black 4     ****   -        -         gained 1 dapple
  b  Fig     chestnut 5  *****  -        -         gained 1 dapple

The horse that you don't keep gets your dapple, and goes to Wren.
The points for Wren count that dapple.
Keep which horse?

     horse               would set up
  a  Rascal  black 4     black 4 +4
  b  Fig     chestnut 5  -

Each is a horse to look for, and what it would then add.
A ! marks one that you've seen, and that could come back to you.

     horse                      for you  for Wren
  a  Rascal  black 4     ****   -        -         gained 1 dapple
  b  Fig     chestnut 5  *****  -        -         gained 1 dapple

The horse that you don't keep gets your dapple, and goes to Wren.
The points for Wren count that dapple.
Keep which horse?

The coach would play a b.
  Keep Rascal (black 4).
  Dapple Fig (to chestnut 6).

     horse                      for you  for Wren
  a  Rascal  black 4     ****   -        -         gained 1 dapple
  b  Fig     chestnut 5  *****  -        -         gained 1 dapple

The horse that you don't keep gets your dapple, and goes to Wren.
The points for Wren count that dapple.
Keep which horse?
You put down your brush. The game is left unfinished.
To go on from here, start it with these options:
  --seed 1051 --moves feeagdgdecdabccabahagafdaeadadcaba
