=== Round 2 of 2, turn 9 of 10 ===

  stables   You              Mabel            Otto             Wren
  bay       0 0 1 2 2 3 3 3  2                -                3
            3 3 3 3 4 5 5
  black     3                1 2 3            1 1 1 2 2 2 2 3  -
                                              3 3 4
  chestnut  2 3              3                2 2 3 3          0 0 0 0 1 2 3 3
                                                               3 4
  gray      -                0 0 0 1 1 1 1 2  -                0 0 1 2 3
                             3 3 3 4
  pearl     -                1                1                0 0
  gold      -                -                2 3              -
  points    39               48               55               47

     horse               for you  for Wren
  a  Misty  black 2  **  -        +1        gained 1 dapple
  b  Aspen  gold 2   **  +2       +6        gained 1 dapple

The horse that you don't keep gets your dapple, and goes to Wren.
The points for Wren count that dapple.
Keep which horse?

You keep Misty (black 2).
You dapple Aspen (now gold 3).
Mabel keeps Moss (black 2). It wears your dapple.
Otto keeps Dusty (gold 2) for +2.
Wren keeps Fennel (black 3) for +1.

Each herd is down to its last horse.
You keep Lupin (chestnut 5).
Mabel keeps Gale (gray 3) for +5.
Otto keeps Cinder (bay 6). It wears your dapple.
Wren keeps Aspen (gold 3) for +6. It wears your dapple.

=== Final scores ===

You: 39 points
  15  four-in-hand  bay 3, bay 3, bay 3, bay 3
  12  grand parade  bay 0, bay 1, bay 2, bay 3
  12  grand parade  bay 2, bay 3, bay 4, bay 5
   0  no team       bay 0, bay 3, bay 5, black 2, black 3,
                    chestnut 2, chestnut 3, chestnut 5

Mabel: 53 points
  15  four-in-hand  gray 1, gray 1, gray 1, gray 1
   9  troika        gray 0, gray 0, gray 0
   9  troika        gray 3, gray 3, gray 3
   7  parade        black 1, black 2, black 3
   7  parade        gray 2, gray 3, gray 4
   6  perfect rare  pearl 1
   0  no team       bay 2, black 2, chestnut 3

Otto: 57 points
  15  four-in-hand  black 2, black 2, black 2, black 2
   9  troika        black 1, black 1, black 1
   9  troika        black 3, black 3, black 3
   6  perfect rare  pearl 1
   6  perfect rare  gold 3
   4  pair          chestnut 2, chestnut 2
   4  pair          chestnut 3, chestnut 3
   4  pair          gold 2, gold 2
   0  no team       bay 6, black 4

Wren: 54 points
  15  four-in-hand  chestnut 0, chestnut 0, chestnut 0, chestnut 0
  12  grand parade  chestnut 1, chestnut 2, chestnut 3, chestnut 4
  10  rainbow       bay 3, black 3, chestnut 3, gray 3
   7  parade        gray 0, gray 1, gray 2
   6  perfect rare  gold 3
   4  pair          pearl 0, pearl 0
   0  no team       chestnut 3, gray 0

What each painter's dapples did to each score:
  painted by  You  Mabel  Otto  Wren
  You         -7   0      +1    +7
  Mabel       -13  -2     0     +8
  Otto        -3   +2     -6    +4
  Wren        -12  -3     +1    +4

Otto wins with 57.
