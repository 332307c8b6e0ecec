=== Round 2 of 2, turn 9 of 10 ===

  stables   You            Mabel        Otto               Wren
  bay       1 2 2 2 4      4 4          1 1 1 1 3 6 8      2 7
  black     -              1 1 1        0 0 2 2 2 3 3 3 3  0 1 2
  chestnut  1 1 1 2 2 2    0 1 1 1 2 2  -                  0 1 2 3 5
  gray      0 1 1 1 1 2 2  3 3          3                  0 0 1 1 1 1 2
  pearl     -              0 0 3        -                  1
  gold      -              2 2          3                  -
  points    46             40           49                 44

     horse                      for you  for Wren
  a  Rascal  black 4     ****   -        -         gained 1 dapple
  b  Fig     chestnut 5  *****  -        -         gained 1 dapple

The horse that you don't keep gets your dapple, and goes to Wren.
The points for Wren count that dapple.
Keep which horse?

You're keeping Rascal (black 4), and dappling Fig (to chestnut 6).
Press Enter to pass the herd, or type back.

You keep Rascal (black 4).
You dapple Fig (now chestnut 6).
Mabel keeps Jasper (gold 2) for +5.
Otto keeps Holly (bay 4).
Wren keeps Ginger (gray 3) for +2.

Each herd is down to its last horse.
You keep Cricket (black 4) for +4. It wears your dapple.
Mabel keeps Dusty (bay 5). It wears your dapple.
Otto keeps Kestrel (black 8). It wears your dapple.
Wren keeps Fig (chestnut 6). It wears your dapple.

=== Final scores ===

You: 50 points
  15  four-in-hand  gray 1, gray 1, gray 1, gray 1
   9  troika        bay 2, bay 2, bay 2
   9  troika        chestnut 1, chestnut 1, chestnut 1
   9  troika        chestnut 2, chestnut 2, chestnut 2
   4  pair          black 4, black 4
   4  pair          gray 2, gray 2
   0  no team       bay 1, bay 4, gray 0

Mabel: 45 points
   9  troika        black 1, black 1, black 1
   9  troika        chestnut 1, chestnut 1, chestnut 1
   9  troika        gold 2, gold 2, gold 2
   4  pair          bay 4, bay 4
   4  pair          chestnut 2, chestnut 2
   4  pair          gray 3, gray 3
   4  pair          pearl 0, pearl 0
   2  rare          pearl 3
   0  no team       bay 5, chestnut 0

Otto: 49 points
  15  four-in-hand  bay 1, bay 1, bay 1, bay 1
  15  four-in-hand  black 3, black 3, black 3, black 3
   9  troika        black 2, black 2, black 2
   6  perfect rare  gold 3
   4  pair          black 0, black 0
   0  no team       bay 3, bay 4, bay 6, bay 8, black 8,
                    gray 3

Wren: 46 points
  12  grand parade  chestnut 0, chestnut 1, chestnut 2, chestnut 3
  12  grand parade  gray 0, gray 1, gray 2, gray 3
   9  troika        gray 1, gray 1, gray 1
   7  parade        black 0, black 1, black 2
   6  perfect rare  pearl 1
   0  no team       bay 2, bay 7, chestnut 5, chestnut 6, gray 0

What each painter's dapples did to each score:
  painted by  You  Mabel  Otto  Wren
  You         +4   0      +6    +2
  Mabel       +1   0      -4    -2
  Otto        +6   -4     +2    +4
  Wren        +4   -3     -7    -4

You win with 50!
