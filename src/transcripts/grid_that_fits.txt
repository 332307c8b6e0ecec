=== Round 2 of 2, turn 6 of 10 ===

  stables   You                    Mabel        Otto           Wren
  bay       0 0 1 1 1 2 3 3 5 5 6  2 2 4 4      -              1
  black     2 5                    1 1 1 1      0 0 0 2 2 2 3  1 6
  chestnut  0                      0 0 3 3 3 4  0 1 2          1 1
  gray      1                      -            3 3            1 1 1 2 2 2 3 3 3
  pearl     -                      -            0 0            1
  gold      -                      3            2              -
  points    21                     42           35             38

     horse                  for you  for Wren
  a  Cedar    black 3  ***  -        -         gained 2 dapples
  b  Rusty    black 3  ***  -        -         as you left it
  c  Cricket  gray 2   **   -        +6        gained 1 dapple
  d  Barley   pearl 2  **   +2       +2        as you left it
  e  River    gold 2   **   +2       +2        as you left it

This herd goes to Wren, and 1 of it will come back to you.
Keep which horse?
You put down your brush. The game is left unfinished.
To go on from here, start it with these options:
  --seed 0 --moves abababababababababababababab
