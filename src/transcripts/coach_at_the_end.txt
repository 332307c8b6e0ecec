=== Round 2 of 2, turn 9 of 10 ===

  stables   You              Mabel            Otto             Wren
  bay       5                1 1 1 1 2 2 2 3  1                -
                             3 3 3 3 5
  black     0 0 0 0 3 3 4 5  4                2 2 2            1 2 2 3
  chestnut  -                -                0 0 0 1 1 1 2 3  0 1 2 2 2 3 6
                                              3 4
  gray      0 1 2 3 3 3 5    0 1 2            0 1 2            0 1 2 3
  pearl     -                1                1                1
  gold      2 2              -                -                2 3
  points    42               52               47               49

     horse                 for you  for Wren
  a  Ginger  black 3  ***  +4       +5        gained 1 dapple
  b  Cocoa   gray 2   **   -        -         as you left it

The horse that you don't keep gets your dapple, and goes to Wren.
The points for Wren count that dapple.
Keep which horse?

     horse            would set up
  a  Ginger  black 3  chestnut 5 +8!
  b  Cocoa   gray 2   -

Each is a horse to look for, and what it would then add.
A ! marks one that you've seen, and that could come back to you.

     horse                 for you  for Wren
  a  Ginger  black 3  ***  +4       +5        gained 1 dapple
  b  Cocoa   gray 2   **   -        -         as you left it

The horse that you don't keep gets your dapple, and goes to Wren.
The points for Wren count that dapple.
Keep which horse?

The coach would play a b.
  Keep Ginger (black 3) for +4.
  Dapple Cocoa (to gray 3).

     horse                 for you  for Wren
  a  Ginger  black 3  ***  +4       +5        gained 1 dapple
  b  Cocoa   gray 2   **   -        -         as you left it

The horse that you don't keep gets your dapple, and goes to Wren.
The points for Wren count that dapple.
Keep which horse?

You're keeping Cocoa (gray 2), and dappling Ginger (to black 4).
Press Enter to pass the herd, or type back.

With Cocoa kept, the coach would play b a.
  Keep Cocoa (gray 2).
  Dapple Ginger (to black 4).

You're keeping Cocoa (gray 2), and dappling Ginger (to black 4).
Press Enter to pass the herd, or type back.

You keep Ginger (black 3) for +4.
You dapple Cocoa (now gray 3).
Mabel keeps Minnow (pearl 2) for +2.
Otto keeps Cricket (black 3). It wears your dapple.
Wren keeps Bonnie (bay 1).

Each herd is down to its last horse.
You keep Dancer (chestnut 6).
Mabel keeps Fern (bay 6).
Otto keeps Aspen (bay 5). It wears your dapple.
Wren keeps Cocoa (gray 3). It wears your dapple.

=== Final scores ===

You: 46 points
  15  four-in-hand  black 0, black 0, black 0, black 0
  12  grand parade  gray 0, gray 1, gray 2, gray 3
   7  parade        black 3, black 4, black 5
   4  pair          black 3, black 3
   4  pair          gray 3, gray 3
   4  pair          gold 2, gold 2
   0  no team       bay 5, chestnut 6, gray 5

Mabel: 54 points
  15  four-in-hand  bay 1, bay 1, bay 1, bay 1
  15  four-in-hand  bay 3, bay 3, bay 3, bay 3
   9  troika        bay 2, bay 2, bay 2
   7  parade        gray 0, gray 1, gray 2
   6  perfect rare  pearl 1
   2  rare          pearl 2
   0  no team       bay 3, bay 5, bay 6, black 4

Otto: 47 points
   9  troika        black 2, black 2, black 2
   9  troika        chestnut 0, chestnut 0, chestnut 0
   9  troika        chestnut 1, chestnut 1, chestnut 1
   7  parade        chestnut 2, chestnut 3, chestnut 4
   7  parade        gray 0, gray 1, gray 2
   6  perfect rare  pearl 1
   0  no team       bay 1, bay 5, black 3, chestnut 3

Wren: 49 points
  12  grand parade  chestnut 0, chestnut 1, chestnut 2, chestnut 3
  12  grand parade  gray 0, gray 1, gray 2, gray 3
   7  parade        black 1, black 2, black 3
   6  perfect rare  pearl 1
   6  perfect rare  gold 3
   4  pair          chestnut 2, chestnut 2
   2  rare          gold 2
   0  no team       bay 1, black 2, chestnut 6, gray 3

What each painter's dapples did to each score:
  painted by  You  Mabel  Otto  Wren
  You         -4   0      -8    +3
  Mabel       +6   -14    -1    +3
  Otto        +3   -3     -6    +11
  Wren        0    -4     +4    0

Mabel wins with 54.
