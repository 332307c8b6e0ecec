=== Round 1 of 2, turn 9 of 10 ===

  stables   You            Mabel    Otto       Wren
  bay       0 0 2 3 3 3 5  -        2          -
  black     3              3 3      1          1 2 3
  chestnut  -              1 1 2 3  2 2 2 3 4  -
  gray      -              1        1          0 0 3 3
  pearl     -              -        -          -
  gold      -              3        -          2
  points    13             17       11         17

     horse                  for you  for Mabel
  a  Drift  black 5  *****  -        -          gained 2 dapples
  b  Poppy  gray 4   ****   -        -          gained 1 dapple

The horse that you don't keep gets your dapple, and goes to Mabel.
The points for Mabel count that dapple.
Keep which horse?

You're keeping Poppy (gray 4), and dappling Drift (to black 6).
Press Enter to pass the herd, or type back.

You keep Poppy (gray 4).
You dapple Drift (now black 6).
Mabel keeps Pickle (bay 3). It wears your dapple.
Otto keeps Marble (black 1) for +4.
Wren keeps Biscuit (black 2).

Each herd is down to its last horse.
You keep Dusty (black 4). It wears your dapple.
Mabel keeps Drift (black 6). It wears your dapple.
Otto keeps Bonnie (black 5).
Wren keeps Sage (black 4) for +5. It wears your dapple.

=== After round 1 ===

You: 13 points
   9  troika        bay 3, bay 3, bay 3
   4  pair          bay 0, bay 0
   0  no team       bay 2, bay 5, black 3, black 4, gray 4

Mabel: 17 points
   7  parade        chestnut 1, chestnut 2, chestnut 3
   6  perfect rare  gold 3
   4  pair          black 3, black 3
   0  no team       bay 3, black 6, chestnut 1, gray 1

Otto: 15 points
   7  parade        chestnut 2, chestnut 3, chestnut 4
   4  pair          black 1, black 1
   4  pair          chestnut 2, chestnut 2
   0  no team       bay 2, black 5, gray 1

Wren: 22 points
  12  grand parade  black 1, black 2, black 3, black 4
   4  pair          gray 0, gray 0
   4  pair          gray 3, gray 3
   2  rare          gold 2
   0  no team       black 2

Fresh herds are dealt, and they go around the other way.

=== Round 2 of 2, turn 1 of 10 ===

  stables   You            Mabel    Otto       Wren
  bay       0 0 2 3 3 3 5  3        2          -
  black     3 4            3 3 6    1 1 5      1 2 2 3 4
  chestnut  -              1 1 2 3  2 2 2 3 4  -
  gray      4              1        1          0 0 3 3
  pearl     -              -        -          -
  gold      -              3        -          2
  points    13             17       15         22

     horse                    for you  for Wren
  a  Reed    bay 1       *    +3       -
  b  Daisy   bay 3       ***  +6       -
  c  Dancer  black 0          -        +2
  d  Rowan   chestnut 0       -        -
  e  Acorn   chestnut 0       -        -
  f  Velvet  chestnut 1  *    -        -
  g  Cocoa   chestnut 1  *    -        -
  h  Clover  gray 0           -        +5
  i  Moss    gray 1      *    -        -
  j  River   pearl 0          +2       +2

This herd goes to Wren, and 6 of it will come back to you.
Keep which horse?
You put down your brush. The game is left unfinished.
To go on from here, start it with these options:
  --seed 7 --moves ababababababababba
