=== Round 1 of 2, turn 1 of 10 ===

     horse                     for you  for Mabel
  a  Thistle  bay 0            -        -
  b  Flint    bay 2       **   -        -
  c  Drift    black 1     *    -        -
  d  Ivy      black 3     ***  -        -
  e  Heather  black 3     ***  -        -
  f  Chester  chestnut 1  *    -        -
  g  Sorrel   chestnut 3  ***  -        -
  h  Nettle   gray 0           -        -
  i  Fennel   gray 1      *    -        -
  j  Poppy    gray 2      **   -        -

This herd goes to Mabel, and 6 of it will come back to you.
Keep which horse?

You keep Thistle (bay 0).
You dapple Poppy (now gray 3).
Mabel keeps Toffee (gold 3) for +6.
Otto keeps Ziggy (bay 2).
Wren keeps Willow (bay 0).

=== Round 1 of 2, turn 2 of 10 ===

  stables   You  Mabel  Otto  Wren
  bay       0    -      2     0
  black     -    -      -     -
  chestnut  -    -      -     -
  gray      -    -      -     -
  pearl     -    -      -     -
  gold      -    3      -     -
  points    0    6      0     0

     horse                     for you  for Mabel
  a  Barley   black 1     *    -        -
  b  Dusty    black 0          -        -
  c  Biscuit  black 1     *    -        -
  d  Fern     black 1     *    -        -
  e  Yarrow   black 3     ***  -        -
  f  Briar    chestnut 2  **   -        -
  g  Lupin    gray 1      *    -        -
  h  Cedar    gray 2      **   -        -
  i  Pippin   gray 3      ***  -        -

This herd goes to Mabel, and 5 of it will come back to you.
Keep which horse?

You keep Barley (black 1).
You dapple Pippin (now gray 4).
Mabel keeps Flint (bay 2).
Otto keeps Rusty (bay 2) for +4.
Wren keeps Ginger (bay 4).

=== Round 1 of 2, turn 3 of 10 ===

  stables   You  Mabel  Otto  Wren
  bay       0    2      2 2   0 4
  black     1    -      -     -
  chestnut  -    -      -     -
  gray      -    -      -     -
  pearl     -    -      -     -
  gold      -    3      -     -
  points    0    6      4     0

     horse                    for you  for Mabel
  a  Sage    black 1     *    +4       -
  b  Marble  black 0          -        -
  c  Amber   black 1     *    +4       -
  d  Domino  chestnut 1  *    -        -
  e  Ember   chestnut 1  *    -        -
  f  Tansy   chestnut 3  ***  -        -
  g  Olive   chestnut 3  ***  -        -
  h  Jasper  gray 0           -        -

This herd goes to Mabel, and 4 of it will come back to you.
Keep which horse?

You keep Sage (black 1) for +4.
You dapple Jasper (now gray 1).
Mabel keeps Dusty (black 0).
Otto keeps Drift (black 2).
Wren keeps Meadow (bay 0) for +4.

=== Round 1 of 2, turn 4 of 10 ===

  stables   You  Mabel  Otto  Wren
  bay       0    2      2 2   0 0 4
  black     1 1  0      2     -
  chestnut  -    -      -     -
  gray      -    -      -     -
  pearl     -    -      -     -
  gold      -    3      -     -
  points    4    6      4     4

     horse                     for you  for Mabel
  a  Truffle  bay 3       ***  -        -
  b  Pickle   bay 2       **   -        +4
  c  Bonnie   black 2     **   -        -
  d  Scout    black 2     **   -        -
  e  Magpie   chestnut 2  **   -        -
  f  Storm    chestnut 2  **   -        -
  g  Button   gold 2      **   +2       +2

This herd goes to Mabel, and 3 of it will come back to you.
Keep which horse?

You keep Button (gold 2) for +2.
You dapple Truffle (now bay 4).
Mabel keeps Marble (black 0) for +4.
Otto keeps Biscuit (black 2) for +4.
Wren keeps Ivy (black 4).

=== Round 1 of 2, turn 5 of 10 ===

  stables   You  Mabel  Otto  Wren
  bay       0    2      2 2   0 0 4
  black     1 1  0 0    2 2   4
  chestnut  -    -      -     -
  gray      -    -      -     -
  pearl     -    -      -     -
  gold      2    3      -     -
  points    6    10     8     4

     horse                      for you  for Mabel
  a  Heather  black 4     ****  -        -          gained 1 dapple
  b  Chester  chestnut 1  *     -        -          as you left it
  c  Sorrel   chestnut 3  ***   -        -          as you left it
  d  Nettle   gray 0            -        -          as you left it
  e  Fennel   gray 1      *     -        -          as you left it
  f  Poppy    gray 3      ***   -        -          as you left it

This herd goes to Mabel, and 2 of it will come back to you.
Keep which horse?

You keep Heather (black 4).
You dapple Poppy (now gray 4).
Mabel keeps Pickle (bay 2) for +4.
Otto keeps Amber (black 2) for +5.
Wren keeps Fern (black 2).

=== Round 1 of 2, turn 6 of 10 ===

  stables   You    Mabel  Otto   Wren
  bay       0      2 2    2 2    0 0 4
  black     1 1 4  0 0    2 2 2  2 4
  chestnut  -      -      -      -
  gray      -      -      -      -
  pearl     -      -      -      -
  gold      2      3      -      -
  points    6      14     13     4

     horse                     for you  for Mabel
  a  Yarrow  black 4     ****  +4       -          gained 1 dapple
  b  Briar   chestnut 2  **    -        -          as you left it
  c  Lupin   gray 1      *     -        -          as you left it
  d  Cedar   gray 2      **    -        -          as you left it
  e  Pippin  gray 4      ****  -        -          as you left it

This herd goes to Mabel, and 1 of it will come back to you.
Keep which horse?

You keep Yarrow (black 4) for +4.
You dapple Pippin (now gray 5).
Mabel keeps Chester (chestnut 1).
Otto keeps Bonnie (black 2) for +6.
Wren keeps Domino (chestnut 2).

=== Round 1 of 2, turn 7 of 10 ===

  stables   You      Mabel  Otto     Wren
  bay       0        2 2    2 2      0 0 4
  black     1 1 4 4  0 0    2 2 2 2  2 4
  chestnut  -        1      -        2
  gray      -        -      -        -
  pearl     -        -      -        -
  gold      2        3      -        -
  points    10       14     19       4

     horse                    for you  for Mabel
  a  Ember   chestnut 2  **   -        -          gained 1 dapple
  b  Tansy   chestnut 3  ***  -        -          as you left it
  c  Olive   chestnut 3  ***  -        -          as you left it
  d  Jasper  gray 1      *    -        -          as you left it

This herd goes to Mabel, and won't come back.
Keep which horse?

You keep Ember (chestnut 2).
You dapple Jasper (now gray 2).
Mabel keeps Briar (chestnut 2).
Otto keeps Sorrel (chestnut 4).
Wren keeps Scout (black 2) for +4.

=== Round 1 of 2, turn 8 of 10 ===

  stables   You      Mabel  Otto     Wren
  bay       0        2 2    2 2      0 0 4
  black     1 1 4 4  0 0    2 2 2 2  2 2 4
  chestnut  2        1 2    4        2
  gray      -        -      -        -
  pearl     -        -      -        -
  gold      2        3      -        -
  points    10       14     19       8

     horse                         for you  for Mabel
  a  Truffle  bay 7       *******  -        -          gained 3 dapples
  b  Magpie   chestnut 2  **       +4       +4         as you left it
  c  Storm    chestnut 2  **       +4       +4         as you left it

This herd goes to Mabel, and won't come back.
Keep which horse?

You keep Magpie (chestnut 2) for +4.
You dapple Storm (now chestnut 3).
Mabel keeps Tansy (chestnut 3) for +7.
Otto keeps Lupin (gray 2).
Wren keeps Nettle (gray 1).

=== Round 1 of 2, turn 9 of 10 ===

  stables   You      Mabel  Otto     Wren
  bay       0        2 2    2 2      0 0 4
  black     1 1 4 4  0 0    2 2 2 2  2 2 4
  chestnut  2 2      1 2 3  4        2
  gray      -        -      2        1
  pearl     -        -      -        -
  gold      2        3      -        -
  points    14       21     19       8

     horse                 for you  for Mabel
  a  Fennel  gray 2  **    -        -          gained 1 dapple
  b  Poppy   gray 4  ****  -        -          as you left it

The horse that you don't keep gets your dapple, and goes to Mabel.
The points for Mabel count that dapple.
Keep which horse?

You keep Fennel (gray 2).
You dapple Poppy (now gray 5).
Mabel keeps Truffle (bay 7). It wears your dapple.
Otto keeps Olive (chestnut 4) for +4.
Wren keeps Cedar (gray 3).

Each herd is down to its last horse.
You keep Pippin (gray 6). It wears your dapple.
Mabel keeps Poppy (gray 5). It wears your dapple.
Otto keeps Storm (chestnut 4) for +5. It wears your dapple.
Wren keeps Jasper (gray 3) for +4. It wears your dapple.

=== After round 1 ===

You: 14 points
   4  pair          black 1, black 1
   4  pair          black 4, black 4
   4  pair          chestnut 2, chestnut 2
   2  rare          gold 2
   0  no team       bay 0, gray 2, gray 6

Mabel: 21 points
   7  parade        chestnut 1, chestnut 2, chestnut 3
   6  perfect rare  gold 3
   4  pair          bay 2, bay 2
   4  pair          black 0, black 0
   0  no team       bay 7, gray 5

Otto: 28 points
  15  four-in-hand  black 2, black 2, black 2, black 2
   9  troika        chestnut 4, chestnut 4, chestnut 4
   4  pair          bay 2, bay 2
   0  no team       gray 2

Wren: 12 points
   4  pair          bay 0, bay 0
   4  pair          black 2, black 2
   4  pair          gray 3, gray 3
   0  no team       bay 4, black 4, chestnut 2, gray 1

Fresh herds are dealt, and they go around the other way.

=== Round 2 of 2, turn 1 of 10 ===

  stables   You      Mabel  Otto     Wren
  bay       0        2 2 7  2 2      0 0 4
  black     1 1 4 4  0 0    2 2 2 2  2 2 4
  chestnut  2 2      1 2 3  4 4 4    2
  gray      2 6      5      2        1 3 3
  pearl     -        -      -        -
  gold      2        3      -        -
  points    14       21     28       12

     horse                    for you  for Wren
  a  Reed    bay 1       *    -        -
  b  Daisy   bay 3       ***  -        -
  c  Dancer  black 0          -        -
  d  Rowan   chestnut 0       -        -
  e  Acorn   chestnut 0       -        -
  f  Velvet  chestnut 1  *    -        -
  g  Cocoa   chestnut 1  *    -        -
  h  Clover  gray 0           -        -
  i  Moss    gray 1      *    -        +4
  j  River   pearl 0          +2       +2

This herd goes to Wren, and 6 of it will come back to you.
Keep which horse?

You keep River (pearl 0) for +2.
You dapple Reed (now bay 2).
Mabel keeps Sparrow (chestnut 0) for +5.
Otto keeps Badger (pearl 1) for +6.
Wren keeps Hazel (pearl 1) for +6.

=== Round 2 of 2, turn 2 of 10 ===

  stables   You      Mabel    Otto     Wren
  bay       0        2 2 7    2 2      0 0 4
  black     1 1 4 4  0 0      2 2 2 2  2 2 4
  chestnut  2 2      0 1 2 3  4 4 4    2
  gray      2 6      5        2        1 3 3
  pearl     0        -        1        1
  gold      2        3        -        -
  points    16       26       34       18

     horse                     for you  for Wren
  a  Lark     bay 1       *    -        -
  b  Cinder   black 1     *    +5       -
  c  Fig      black 2     **   -        +5
  d  Juniper  chestnut 0       -        -
  e  Rascal   gray 0           -        -
  f  Minnow   gray 1      *    -        +4
  g  Misty    gray 2      **   +4       +3
  h  Waffle   gray 3      ***  -        +5
  i  Gale     pearl 0          +2       +2

This herd goes to Wren, and 5 of it will come back to you.
Keep which horse?

You keep Cinder (black 1) for +5.
You dapple Gale (now pearl 1).
Mabel keeps Maple (bay 2) for +5.
Otto keeps Aspen (gray 2) for +4.
Wren keeps Moss (gray 1) for +4.

=== Round 2 of 2, turn 3 of 10 ===

  stables   You        Mabel    Otto     Wren
  bay       0          2 2 2 7  2 2      0 0 4
  black     1 1 1 4 4  0 0      2 2 2 2  2 2 4
  chestnut  2 2        0 1 2 3  4 4 4    2
  gray      2 6        5        2 2      1 1 3 3
  pearl     0          -        1        1
  gold      2          3        -        -
  points    21         31       38       22

     horse                     for you  for Wren
  a  Nutmeg   bay 2       **   -        -
  b  Quill    bay 3       ***  -        -
  c  Echo     chestnut 0       -        -
  d  Blaze    chestnut 0       -        -
  e  Pebble   chestnut 2  **   +5       +4
  f  Breeze   gray 0           -        -
  g  Bramble  gray 1      *    -        +5
  h  Indigo   gray 3      ***  -        +5

This herd goes to Wren, and 4 of it will come back to you.
Keep which horse?

You keep Pebble (chestnut 2) for +5.
You dapple Indigo (now gray 4).
Mabel keeps Fable (bay 2) for +6.
Otto keeps Reed (bay 3). It wears your dapple.
Wren keeps Gale (pearl 1) for +6. It wears your dapple.

=== Round 2 of 2, turn 4 of 10 ===

  stables   You        Mabel      Otto     Wren
  bay       0          2 2 2 2 7  2 2 3    0 0 4
  black     1 1 1 4 4  0 0        2 2 2 2  2 2 4
  chestnut  2 2 2      0 1 2 3    4 4 4    2
  gray      2 6        5          2 2      1 1 3 3
  pearl     0          -          1        1 1
  gold      2          3          -        -
  points    26         37         38       28

     horse                 for you  for Wren
  a  Comet    bay 2    **  -        -
  b  Holly    bay 1    *   -        -
  c  Apple    black 0      -        -
  d  Basil    black 2  **  -        +5
  e  Cricket  gray 0       -        -
  f  Kestrel  gold 1   *   +2       +2
  g  Pepper   gold 2   **  +2       +2

This herd goes to Wren, and 3 of it will come back to you.
Keep which horse?

You keep Kestrel (gold 1) for +2.
You dapple Pepper (now gold 3).
Mabel keeps Dancer (black 0) for +5.
Otto keeps Lark (bay 2) for +5.
Wren keeps Bramble (gray 1) for +5.

=== Round 2 of 2, turn 5 of 10 ===

  stables   You        Mabel      Otto     Wren
  bay       0          2 2 2 2 7  2 2 2 3  0 0 4
  black     1 1 1 4 4  0 0 0      2 2 2 2  2 2 4
  chestnut  2 2 2      0 1 2 3    4 4 4    2
  gray      2 6        5          2 2      1 1 1 3 3
  pearl     0          -          1        1 1
  gold      1 2        3          -        -
  points    28         42         43       33

     horse                      for you  for Wren
  a  Daisy   bay 5       *****  -        -         gained 2 dapples
  b  Rowan   chestnut 0         -        -         as you left it
  c  Acorn   chestnut 0         -        -         as you left it
  d  Velvet  chestnut 1  *      -        -         as you left it
  e  Cocoa   chestnut 1  *      -        -         as you left it
  f  Clover  gray 0             -        -         as you left it

This herd goes to Wren, and 2 of it will come back to you.
Keep which horse?

You keep Daisy (bay 5).
You dapple Clover (now gray 1).
Mabel keeps Fig (black 3).
Otto keeps Nutmeg (bay 3) for +4.
Wren keeps Pepper (gold 3) for +6. It wears your dapple.

=== Round 2 of 2, turn 6 of 10 ===

  stables   You        Mabel      Otto       Wren
  bay       0 5        2 2 2 2 7  2 2 2 3 3  0 0 4
  black     1 1 1 4 4  0 0 0 3    2 2 2 2    2 2 4
  chestnut  2 2 2      0 1 2 3    4 4 4      2
  gray      2 6        5          2 2        1 1 1 3 3
  pearl     0          -          1          1 1
  gold      1 2        3          -          3
  points    28         42         47         39

     horse                     for you  for Wren
  a  Juniper  chestnut 1  *    -        -         gained 1 dapple
  b  Rascal   gray 0           -        -         as you left it
  c  Minnow   gray 1      *    -        +6        as you left it
  d  Misty    gray 2      **   +4       -         as you left it
  e  Waffle   gray 3      ***  -        +5        as you left it

This herd goes to Wren, and 1 of it will come back to you.
Keep which horse?

You keep Misty (gray 2) for +4.
You dapple Waffle (now gray 4).
Mabel keeps Quill (bay 4).
Otto keeps Comet (bay 3) for +5.
Wren keeps Clover (gray 1) for +6. It wears your dapple.

=== Round 2 of 2, turn 7 of 10 ===

  stables   You        Mabel        Otto         Wren
  bay       0 5        2 2 2 2 4 7  2 2 2 3 3 3  0 0 4
  black     1 1 1 4 4  0 0 0 3      2 2 2 2      2 2 4
  chestnut  2 2 2      0 1 2 3      4 4 4        2
  gray      2 2 6      5            2 2          1 1 1 1 3 3
  pearl     0          -            1            1 1
  gold      1 2        3            -            3
  points    32         42           52           45

     horse                     for you  for Wren
  a  Echo    chestnut 1  *     -        -         gained 1 dapple
  b  Blaze   chestnut 0        -        -         as you left it
  c  Breeze  gray 0            -        -         as you left it
  d  Indigo  gray 4      ****  -        -         as you left it

This herd goes to Wren, and won't come back.
Keep which horse?

You keep Echo (chestnut 1).
You dapple Indigo (now gray 5).
Mabel keeps Apple (black 0) for +6.
Otto keeps Rowan (chestnut 1).
Wren keeps Juniper (chestnut 1).

=== Round 2 of 2, turn 8 of 10 ===

  stables   You        Mabel        Otto         Wren
  bay       0 5        2 2 2 2 4 7  2 2 2 3 3 3  0 0 4
  black     1 1 1 4 4  0 0 0 0 3    2 2 2 2      2 2 4
  chestnut  1 2 2 2    0 1 2 3      1 4 4 4      1 2
  gray      2 2 6      5            2 2          1 1 1 1 3 3
  pearl     0          -            1            1 1
  gold      1 2        3            -            3
  points    32         48           52           45

     horse                  for you  for Wren
  a  Holly    bay 3    ***  -        -         gained 2 dapples
  b  Basil    black 2  **   -        +5        as you left it
  c  Cricket  gray 0        -        -         as you left it

This herd goes to Wren, and won't come back.
Keep which horse?

You keep Holly (bay 3).
You dapple Cricket (now gray 1).
Mabel keeps Acorn (chestnut 1).
Otto keeps Rascal (gray 1).
Wren keeps Blaze (chestnut 0) for +7.

=== Round 2 of 2, turn 9 of 10 ===

  stables   You        Mabel        Otto         Wren
  bay       0 3 5      2 2 2 2 4 7  2 2 2 3 3 3  0 0 4
  black     1 1 1 4 4  0 0 0 0 3    2 2 2 2      2 2 4
  chestnut  1 2 2 2    0 1 1 2 3    1 4 4 4      0 1 2
  gray      2 2 6      5            1 2 2        1 1 1 1 3 3
  pearl     0          -            1            1 1
  gold      1 2        3            -            3
  points    32         48           52           52

     horse                   for you  for Wren
  a  Velvet  chestnut 2  **  +6       +5        gained 1 dapple
  b  Cocoa   chestnut 1  *   +4       -         as you left it

The horse that you don't keep gets your dapple, and goes to Wren.
The points for Wren count that dapple.
Keep which horse?

You keep Velvet (chestnut 2) for +6.
You dapple Cocoa (now chestnut 2).
Mabel keeps Minnow (gray 2).
Otto keeps Breeze (gray 1) for +4.
Wren keeps Basil (black 2) for +5.

Each herd is down to its last horse.
You keep Waffle (gray 5). It wears your dapple.
Mabel keeps Indigo (gray 6). It wears your dapple.
Otto keeps Cricket (gray 2) for +5. It wears your dapple.
Wren keeps Cocoa (chestnut 2). It wears your dapple.

=== Final scores ===

You: 38 points
  15  four-in-hand  chestnut 2, chestnut 2, chestnut 2, chestnut 2
   9  troika        black 1, black 1, black 1
   4  pair          black 4, black 4
   4  pair          gray 2, gray 2
   2  rare          pearl 0
   2  rare          gold 1
   2  rare          gold 2
   0  no team       bay 0, bay 3, bay 5, chestnut 1, gray 5,
                    gray 6

Mabel: 48 points
  15  four-in-hand  bay 2, bay 2, bay 2, bay 2
  15  four-in-hand  black 0, black 0, black 0, black 0
  12  grand parade  chestnut 0, chestnut 1, chestnut 2, chestnut 3
   6  perfect rare  gold 3
   0  no team       bay 4, bay 7, black 3, chestnut 1, gray 2,
                    gray 5, gray 6

Otto: 61 points
  15  four-in-hand  black 2, black 2, black 2, black 2
   9  troika        bay 2, bay 2, bay 2
   9  troika        bay 3, bay 3, bay 3
   9  troika        chestnut 4, chestnut 4, chestnut 4
   9  troika        gray 2, gray 2, gray 2
   6  perfect rare  pearl 1
   4  pair          gray 1, gray 1
   0  no team       chestnut 1

Wren: 57 points
  15  four-in-hand  gray 1, gray 1, gray 1, gray 1
   9  troika        black 2, black 2, black 2
   7  parade        chestnut 0, chestnut 1, chestnut 2
   6  perfect rare  pearl 1
   6  perfect rare  pearl 1
   6  perfect rare  gold 3
   4  pair          bay 0, bay 0
   4  pair          gray 3, gray 3
   0  no team       bay 4, black 4, chestnut 2

What each painter's dapples did to each score:
  painted by  You  Mabel  Otto  Wren
  You         -4   -4     +4    +12
  Mabel       +4   0      +8    -1
  Otto        0    +3     0     +8
  Wren        +7   +6     +8    0

Otto wins with 61.
