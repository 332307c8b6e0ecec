=== Round 2 of 2, turn 9 of 10 ===

  stables   You        Mabel    Otto         Wren
  bay       0 1 1 1 4  2 3 3 5  1 1 3 9      1 2 3 3 4
  black     1 1 1      1 2 2 2  2 2 2 3 3 3  3 3
  chestnut  1 3 3 3    2 2 2 4  2 2 4        1 1 1 1 1 1
  gray      1 2 3 4    0 1 2 3  0 1 2        1 2 3 4
  pearl     0          1        -            1
  gold      3          2        1 2          -
  points    47         42       37           53

     horse              for you  for Wren
  a  Reed   black 1  *  +6       -         gained 1 dapple
  b  Echo   black 1  *  +6       -         as you left it

The horse that you don't keep gets your dapple, and goes to Wren.
The points for Wren count that dapple.
Keep which horse?

You keep Reed (black 1) for +6.
You dapple Echo (now black 2).
Mabel keeps Dancer (chestnut 2) for +6.
Otto keeps Cinder (pearl 0) for +2.
Wren keeps Fable (gray 1). It wears your dapple.

Each herd is down to its last horse.
You keep Rascal (gray 2).
Mabel keeps Maple (black 9). It wears your dapple.
Otto keeps Jasper (gray 2).
Wren keeps Echo (black 2). It wears your dapple.

=== Final scores ===

You: 53 points
  15  four-in-hand  black 1, black 1, black 1, black 1
  12  grand parade  gray 1, gray 2, gray 3, gray 4
   9  troika        bay 1, bay 1, bay 1
   9  troika        chestnut 3, chestnut 3, chestnut 3
   6  perfect rare  gold 3
   2  rare          pearl 0
   0  no team       bay 0, bay 4, chestnut 1, gray 2

Mabel: 48 points
  15  four-in-hand  chestnut 2, chestnut 2, chestnut 2, chestnut 2
  12  grand parade  gray 0, gray 1, gray 2, gray 3
   9  troika        black 2, black 2, black 2
   6  perfect rare  pearl 1
   4  pair          bay 3, bay 3
   2  rare          gold 2
   0  no team       bay 2, bay 5, black 1, black 9, chestnut 4

Otto: 39 points
   9  troika        black 2, black 2, black 2
   9  troika        black 3, black 3, black 3
   7  parade        gray 0, gray 1, gray 2
   4  pair          bay 1, bay 1
   4  pair          chestnut 2, chestnut 2
   2  rare          pearl 0
   2  rare          gold 1
   2  rare          gold 2
   0  no team       bay 3, bay 9, chestnut 4, gray 2

Wren: 53 points
  15  four-in-hand  chestnut 1, chestnut 1, chestnut 1, chestnut 1
  12  grand parade  bay 1, bay 2, bay 3, bay 4
  12  grand parade  gray 1, gray 2, gray 3, gray 4
   6  perfect rare  pearl 1
   4  pair          black 3, black 3
   4  pair          chestnut 1, chestnut 1
   0  no team       bay 3, black 2, gray 1

What each painter's dapples did to each score:
  painted by  You  Mabel  Otto  Wren
  You         0    +2     +3    +4
  Mabel       +7   -3     +5    +4
  Otto        0    +5     0     0
  Wren        +13  +4     +1    0

You and Wren share the win with 53.
