=== Round 1 of 2, turn 1 of 10 ===

     horse                    for you  for Mabel
  a  Cedar    bay 0           -        -
  b  Daisy    bay 0           -        -
  c  Sorrel   bay 0           -        -
  d  Cricket  black 0         -        -
  e  Sage     black 1     *   -        -
  f  Quill    black 2     **  -        -
  g  Cocoa    chestnut 1  *   -        -
  h  Comet    gray 0          -        -
  i  Basil    gray 0          -        -
  j  Dancer   gray 1      *   -        -

This herd goes to Mabel, and 6 of it will come back to you.
Keep which horse?

You keep Cedar (bay 0).
You dapple Daisy (now bay 1).
Mabel keeps Blaze (bay 0).
Otto keeps Maple (pearl 1) for +6.
Wren keeps Badger (pearl 0) for +2.

=== Round 1 of 2, turn 2 of 10 ===

  stables   You  Mabel  Otto  Wren
  bay       0    0      -     -
  black     -    -      -     -
  chestnut  -    -      -     -
  gray      -    -      -     -
  pearl     -    -      1     0
  gold      -    -      -     -
  points    0    0      6     2

     horse                    for you  for Mabel
  a  Breeze  bay 2       **   -        -
  b  Briar   black 0          -        -
  c  Scout   black 0          -        -
  d  Toffee  black 1     *    -        -
  e  Willow  chestnut 0       -        -
  f  Drift   chestnut 0       -        -
  g  Waffle  gray 0           -        -
  h  Marble  gray 1      *    -        -
  i  Storm   gray 3      ***  -        -

This herd goes to Mabel, and 5 of it will come back to you.
Keep which horse?

You keep Breeze (bay 2).
You dapple Briar (now black 1).
Mabel keeps Sorrel (bay 0) for +4.
Otto keeps Chester (bay 2).
Wren keeps Sparrow (pearl 0) for +2.

=== Round 1 of 2, turn 3 of 10 ===

  stables   You  Mabel  Otto  Wren
  bay       0 2  0 0    2     -
  black     -    -      -     -
  chestnut  -    -      -     -
  gray      -    -      -     -
  pearl     -    -      1     0 0
  gold      -    -      -     -
  points    0    4      6     4

     horse                      for you  for Mabel
  a  Bramble  bay 4       ****  -        -
  b  Hazel    bay 3       ***   -        -
  c  Pippin   black 0           -        -
  d  Bonnie   black 3     ***   -        -
  e  Lark     chestnut 0        -        -
  f  Acorn    chestnut 2  **    -        -
  g  Ginger   gray 1      *     -        -
  h  River    gold 2      **    +2       +2

This herd goes to Mabel, and 4 of it will come back to you.
Keep which horse?

You keep Bramble (bay 4).
You dapple Hazel (now bay 4).
Mabel keeps Briar (black 1). It wears your dapple.
Otto keeps Daisy (bay 2) for +4. It wears your dapple.
Wren keeps Rascal (black 1).

=== Round 1 of 2, turn 4 of 10 ===

  stables   You    Mabel  Otto  Wren
  bay       0 2 4  0 0    2 2   -
  black     -      1      -     1
  chestnut  -      -      -     -
  gray      -      -      -     -
  pearl     -      -      1     0 0
  gold      -      -      -     -
  points    0      4      10    4

     horse                     for you  for Mabel
  a  Pickle   black 2     **   -        -
  b  Barley   black 1     *    -        +4
  c  Biscuit  black 3     ***  -        -
  d  Holly    chestnut 2  **   -        -
  e  Indigo   gray 0           -        -
  f  Reed     gray 2      **   -        -
  g  Jasper   gray 2      **   -        -

This herd goes to Mabel, and 3 of it will come back to you.
Keep which horse?

You keep Pickle (black 2).
You dapple Barley (now black 2).
Mabel keeps River (gold 2) for +2.
Otto keeps Scout (black 1).
Wren keeps Cricket (black 1) for +4.

=== Round 1 of 2, turn 5 of 10 ===

  stables   You    Mabel  Otto  Wren
  bay       0 2 4  0 0    2 2   -
  black     2      1      1     1 1
  chestnut  -      -      -     -
  gray      -      -      -     -
  pearl     -      -      1     0 0
  gold      -      2      -     -
  points    0      6      10    8

     horse                   for you  for Mabel
  a  Sage    black 2     **  +4       -          gained 1 dapple
  b  Quill   black 2     **  +4       -          as you left it
  c  Cocoa   chestnut 1  *   -        -          as you left it
  d  Comet   gray 0          -        -          as you left it
  e  Basil   gray 0          -        -          as you left it
  f  Dancer  gray 1      *   -        -          as you left it

This herd goes to Mabel, and 2 of it will come back to you.
Keep which horse?

You keep Sage (black 2) for +4.
You dapple Quill (now black 3).
Mabel keeps Barley (black 2). It wears your dapple.
Otto keeps Hazel (bay 5). It wears your dapple.
Wren keeps Toffee (black 2).

=== Round 1 of 2, turn 6 of 10 ===

  stables   You    Mabel  Otto   Wren
  bay       0 2 4  0 0    2 2 5  -
  black     2 2    1 2    1      1 1 2
  chestnut  -      -      -      -
  gray      -      -      -      -
  pearl     -      -      1      0 0
  gold      -      2      -      -
  points    4      6      10     8

     horse                    for you  for Mabel
  a  Willow  chestnut 1  *    -        -          gained 1 dapple
  b  Drift   chestnut 0       -        -          as you left it
  c  Waffle  gray 0           -        -          as you left it
  d  Marble  gray 1      *    -        -          as you left it
  e  Storm   gray 3      ***  -        -          as you left it

This herd goes to Mabel, and 1 of it will come back to you.
Keep which horse?

You keep Willow (chestnut 1).
You dapple Drift (now chestnut 1).
Mabel keeps Quill (black 3) for +7. It wears your dapple.
Otto keeps Biscuit (black 4).
Wren keeps Pippin (black 1) for +5.

=== Round 1 of 2, turn 7 of 10 ===

  stables   You    Mabel  Otto   Wren
  bay       0 2 4  0 0    2 2 5  -
  black     2 2    1 2 3  1 4    1 1 1 2
  chestnut  1      -      -      -
  gray      -      -      -      -
  pearl     -      -      1      0 0
  gold      -      2      -      -
  points    4      13     10     13

     horse                     for you  for Mabel
  a  Bonnie  black 4     ****  -        +5         gained 1 dapple
  b  Lark    chestnut 0        -        -          as you left it
  c  Acorn   chestnut 2  **    -        -          as you left it
  d  Ginger  gray 1      *     -        -          as you left it

This herd goes to Mabel, and won't come back.
Keep which horse?

You keep Bonnie (black 4).
You dapple Lark (now chestnut 1).
Mabel keeps Drift (chestnut 1). It wears your dapple.
Otto keeps Cocoa (chestnut 2).
Wren keeps Holly (chestnut 3).

=== Round 1 of 2, turn 8 of 10 ===

  stables   You    Mabel  Otto   Wren
  bay       0 2 4  0 0    2 2 5  -
  black     2 2 4  1 2 3  1 4    1 1 1 2
  chestnut  1      1      2      3
  gray      -      -      -      -
  pearl     -      -      1      0 0
  gold      -      2      -      -
  points    4      13     10     13

     horse               for you  for Mabel
  a  Indigo  gray 1  *   -        -          gained 1 dapple
  b  Reed    gray 2  **  -        -          as you left it
  c  Jasper  gray 2  **  -        -          as you left it

This herd goes to Mabel, and won't come back.
Keep which horse?

You keep Indigo (gray 1).
You dapple Reed (now gray 3).
Mabel keeps Lark (chestnut 1) for +4. It wears your dapple.
Otto keeps Waffle (gray 1).
Wren keeps Comet (gray 1).

=== Round 1 of 2, turn 9 of 10 ===

  stables   You    Mabel  Otto   Wren
  bay       0 2 4  0 0    2 2 5  -
  black     2 2 4  1 2 3  1 4    1 1 1 2
  chestnut  1      1 1    2      3
  gray      1      -      1      1
  pearl     -      -      1      0 0
  gold      -      2      -      -
  points    4      17     10     13

     horse              for you  for Mabel
  a  Basil   gray 1  *  +4       -          gained 1 dapple
  b  Dancer  gray 1  *  +4       -          as you left it

The horse that you don't keep gets your dapple, and goes to Mabel.
The points for Mabel count that dapple.
Keep which horse?

You keep Basil (gray 1) for +4.
You dapple Dancer (now gray 2).
Mabel keeps Reed (gray 3). It wears your dapple.
Otto keeps Ginger (gray 1) for +4.
Wren keeps Marble (gray 2).

Each herd is down to its last horse.
You keep Storm (gray 4).
Mabel keeps Dancer (gray 2). It wears your dapple.
Otto keeps Jasper (gray 3).
Wren keeps Acorn (chestnut 4).

=== After round 1 ===

You: 8 points
   4  pair          black 2, black 2
   4  pair          gray 1, gray 1
   0  no team       bay 0, bay 2, bay 4, black 4, chestnut 1,
                    gray 4

Mabel: 17 points
   7  parade        black 1, black 2, black 3
   4  pair          bay 0, bay 0
   4  pair          chestnut 1, chestnut 1
   2  rare          gold 2
   0  no team       gray 2, gray 3

Otto: 14 points
   6  perfect rare  pearl 1
   4  pair          bay 2, bay 2
   4  pair          gray 1, gray 1
   0  no team       bay 5, black 1, black 4, chestnut 2, gray 3

Wren: 13 points
   9  troika        black 1, black 1, black 1
   4  pair          pearl 0, pearl 0
   0  no team       black 2, chestnut 3, chestnut 4, gray 1, gray 2

Fresh herds are dealt, and they go around the other way.

=== Round 2 of 2, turn 1 of 10 ===

  stables   You    Mabel  Otto   Wren
  bay       0 2 4  0 0    2 2 5  -
  black     2 2 4  1 2 3  1 4    1 1 1 2
  chestnut  1      1 1    2      3 4
  gray      1 1 4  2 3    1 1 3  1 2
  pearl     -      -      1      0 0
  gold      -      2      -      -
  points    8      17     14     13

     horse                     for you  for Wren
  a  Tansy    bay 0            +4       -
  b  Thistle  bay 1       *    +7       -
  c  Heather  bay 2       **   +4       -
  d  Meadow   bay 2       **   +4       -
  e  Misty    black 0          -        +2
  f  Truffle  black 3     ***  +3       +2
  g  Amber    chestnut 0       -        -
  h  Yarrow   chestnut 1  *    +4       -
  i  Poppy    gray 2      **   -        +4
  j  Aspen    gold 1      *    +2       +2

This herd goes to Wren, and 6 of it will come back to you.
Keep which horse?

You keep Tansy (bay 0) for +4.
You dapple Thistle (now bay 2).
Mabel keeps Fable (pearl 1) for +6.
Otto keeps Rusty (gold 3) for +6.
Wren keeps Ember (chestnut 2) for +7.

=== Round 2 of 2, turn 2 of 10 ===

  stables   You      Mabel  Otto   Wren
  bay       0 0 2 4  0 0    2 2 5  -
  black     2 2 4    1 2 3  1 4    1 1 1 2
  chestnut  1        1 1    2      2 3 4
  gray      1 1 4    2 3    1 1 3  1 2
  pearl     -        1      1      0 0
  gold      -        2      3      -
  points    12       23     20     20

     horse                    for you  for Wren
  a  Rowan   bay 1       *    +3       -
  b  Ziggy   bay 1       *    +3       -
  c  Moss    black 1     *    -        +6
  d  Echo    black 2     **   +5       +4
  e  Button  chestnut 0       -        -
  f  Lupin   chestnut 2  **   -        -
  g  Pepper  chestnut 3  ***  -        -
  h  Velvet  chestnut 3  ***  -        -
  i  Fern    gray 0           -        +7

This herd goes to Wren, and 5 of it will come back to you.
Keep which horse?

You keep Rowan (bay 1) for +3.
You dapple Ziggy (now bay 2).
Mabel keeps Gale (gray 1) for +7.
Otto keeps Nutmeg (gray 2) for +3.
Wren keeps Yarrow (chestnut 1) for +5.

=== Round 2 of 2, turn 3 of 10 ===

  stables   You        Mabel  Otto     Wren
  bay       0 0 1 2 4  0 0    2 2 5    -
  black     2 2 4      1 2 3  1 4      1 1 1 2
  chestnut  1          1 1    2        1 2 3 4
  gray      1 1 4      1 2 3  1 1 2 3  1 2
  pearl     -          1      1        0 0
  gold      -          2      3        -
  points    15         30     23       25

     horse                     for you  for Wren
  a  Olive    bay 3       ***  +9       -
  b  Clover   chestnut 1  *    +4       -
  c  Juniper  chestnut 1  *    +4       -
  d  Domino   chestnut 1  *    +4       -
  e  Minnow   gray 1      *    +5       +4
  f  Apple    gray 3      ***  -        +7
  g  Pebble   gray 3      ***  -        +7
  h  Dusty    gold 2      **   +2       +2

This herd goes to Wren, and 4 of it will come back to you.
Keep which horse?

You keep Olive (bay 3) for +9.
You dapple Clover (now chestnut 2).
Mabel keeps Flint (gray 0) for +5.
Otto keeps Heather (bay 2) for +5.
Wren keeps Fern (gray 0) for +7.

=== Round 2 of 2, turn 4 of 10 ===

  stables   You          Mabel    Otto     Wren
  bay       0 0 1 2 3 4  0 0      2 2 2 5  -
  black     2 2 4        1 2 3    1 4      1 1 1 2
  chestnut  1            1 1      2        1 2 3 4
  gray      1 1 4        0 1 2 3  1 1 2 3  0 1 2
  pearl     -            1        1        0 0
  gold      -            2        3        -
  points    24           35       28       32

     horse                       for you  for Wren
  a  Nettle   bay 5       *****  -        -
  b  Ivy      bay 3       ***    -        -
  c  Cinder   bay 3       ***    -        -
  d  Fennel   black 2     **     +5       +4
  e  Magpie   black 2     **     +5       +4
  f  Kestrel  chestnut 0         -        -
  g  Fig      chestnut 3  ***    -        -

This herd goes to Wren, and 3 of it will come back to you.
Keep which horse?

You keep Nettle (bay 5).
You dapple Ivy (now bay 4).
Mabel keeps Misty (black 0) for +5.
Otto keeps Moss (black 1) for +4.
Wren keeps Apple (gray 3) for +5.

=== Round 2 of 2, turn 5 of 10 ===

  stables   You            Mabel    Otto     Wren
  bay       0 0 1 2 3 4 5  0 0      2 2 2 5  -
  black     2 2 4          0 1 2 3  1 1 4    1 1 1 2
  chestnut  1              1 1      2        1 2 3 4
  gray      1 1 4          0 1 2 3  1 1 2 3  0 1 2 3
  pearl     -              1        1        0 0
  gold      -              2        3        -
  points    24             40       32       37

     horse                       for you  for Wren
  a  Thistle  bay 5       *****  +4       -         gained 3 dapples
  b  Meadow   bay 2       **     +3       -         as you left it
  c  Truffle  black 3     ***    +3       +2        as you left it
  d  Amber    chestnut 0         -        -         as you left it
  e  Poppy    gray 2      **     -        -         as you left it
  f  Aspen    gold 1      *      +2       +2        as you left it

This herd goes to Wren, and 2 of it will come back to you.
Keep which horse?

You keep Thistle (bay 5) for +4. It wears your dapple.
You dapple Meadow (now bay 3).
Mabel keeps Ziggy (bay 4). It wears your dapple.
Otto keeps Minnow (gray 1) for +4.
Wren keeps Fennel (black 2) for +4.

=== Round 2 of 2, turn 6 of 10 ===

  stables   You              Mabel    Otto       Wren
  bay       0 0 1 2 3 4 5 5  0 0 4    2 2 2 5    -
  black     2 2 4            0 1 2 3  1 1 4      1 1 1 2 2
  chestnut  1                1 1      2          1 2 3 4
  gray      1 1 4            0 1 2 3  1 1 1 2 3  0 1 2 3
  pearl     -                1        1          0 0
  gold      -                2        3          -
  points    28               40       36         41

     horse                    for you  for Wren
  a  Echo    black 3     ***  +3       -         gained 1 dapple
  b  Button  chestnut 0       -        -         as you left it
  c  Lupin   chestnut 2  **   -        -         as you left it
  d  Pepper  chestnut 3  ***  -        -         as you left it
  e  Velvet  chestnut 3  ***  -        -         as you left it

This herd goes to Wren, and 1 of it will come back to you.
Keep which horse?

You keep Echo (black 3) for +3.
You dapple Button (now chestnut 1).
Mabel keeps Juniper (chestnut 1) for +5.
Otto keeps Ivy (bay 5) for +4. It wears your dapple.
Wren keeps Aspen (gold 1) for +2.

=== Round 2 of 2, turn 7 of 10 ===

  stables   You              Mabel    Otto       Wren
  bay       0 0 1 2 3 4 5 5  0 0 4    2 2 2 5 5  -
  black     2 2 3 4          0 1 2 3  1 1 4      1 1 1 2 2
  chestnut  1                1 1 1    2          1 2 3 4
  gray      1 1 4            0 1 2 3  1 1 1 2 3  0 1 2 3
  pearl     -                1        1          0 0
  gold      -                2        3          1
  points    31               45       40         43

     horse                      for you  for Wren
  a  Clover  chestnut 5  *****  -        -         gained 3 dapples
  b  Domino  chestnut 1  *      +4       -         as you left it
  c  Pebble  gray 3      ***    -        -         as you left it
  d  Dusty   gold 2      **     +2       +2        as you left it

This herd goes to Wren, and won't come back.
Keep which horse?

You keep Clover (chestnut 5). It wears your dapple.
You dapple Domino (now chestnut 2).
Mabel keeps Cinder (bay 4) for +4.
Otto keeps Poppy (gray 2) for +2.
Wren keeps Button (chestnut 1). It wears your dapple.

=== Round 2 of 2, turn 8 of 10 ===

  stables   You              Mabel    Otto         Wren
  bay       0 0 1 2 3 4 5 5  0 0 4 4  2 2 2 5 5    -
  black     2 2 3 4          0 1 2 3  1 1 4        1 1 1 2 2
  chestnut  1 5              1 1 1    2            1 1 2 3 4
  gray      1 1 4            0 1 2 3  1 1 1 2 2 3  0 1 2 3
  pearl     -                1        1            0 0
  gold      -                2        3            1
  points    31               49       42           43

     horse                     for you  for Wren
  a  Magpie   black 3     ***  +1       -         gained 1 dapple
  b  Kestrel  chestnut 0       -        -         as you left it
  c  Fig      chestnut 3  ***  -        -         as you left it

This herd goes to Wren, and won't come back.
Keep which horse?

You keep Magpie (black 3) for +1.
You dapple Kestrel (now chestnut 1).
Mabel keeps Meadow (bay 5). It wears your dapple.
Otto keeps Lupin (chestnut 3).
Wren keeps Dusty (gold 2) for +2.

=== Round 2 of 2, turn 9 of 10 ===

  stables   You              Mabel      Otto         Wren
  bay       0 0 1 2 3 4 5 5  0 0 4 4 5  2 2 2 5 5    -
  black     2 2 3 3 4        0 1 2 3    1 1 4        1 1 1 2 2
  chestnut  1 5              1 1 1      2 3          1 1 2 3 4
  gray      1 1 4            0 1 2 3    1 1 1 2 2 3  0 1 2 3
  pearl     -                1          1            0 0
  gold      -                2          3            1 2
  points    32               49         42           45

     horse                      for you  for Wren
  a  Truffle  black 4     ****  +6       -         gained 1 dapple
  b  Amber    chestnut 0        -        +4        as you left it

The horse that you don't keep gets your dapple, and goes to Wren.
The points for Wren count that dapple.
Keep which horse?

You keep Truffle (black 4) for +6.
You dapple Amber (now chestnut 1).
Mabel keeps Pepper (chestnut 4).
Otto keeps Domino (chestnut 3) for +4. It wears your dapple.
Wren keeps Kestrel (chestnut 1) for +4. It wears your dapple.

Each herd is down to its last horse.
You keep Velvet (chestnut 4).
Mabel keeps Pebble (gray 4).
Otto keeps Fig (chestnut 4) for +3.
Wren keeps Amber (chestnut 1) for +6. It wears your dapple.

=== Final scores ===

You: 38 points
  12  grand parade  bay 0, bay 1, bay 2, bay 3
  10  rainbow       bay 4, black 4, chestnut 4, gray 4
   4  pair          bay 5, bay 5
   4  pair          black 2, black 2
   4  pair          black 3, black 3
   4  pair          gray 1, gray 1
   0  no team       bay 0, black 4, chestnut 1, chestnut 5

Mabel: 49 points
  12  grand parade  black 0, black 1, black 2, black 3
  12  grand parade  gray 1, gray 2, gray 3, gray 4
   9  troika        chestnut 1, chestnut 1, chestnut 1
   6  perfect rare  pearl 1
   4  pair          bay 0, bay 0
   4  pair          bay 4, bay 4
   2  rare          gold 2
   0  no team       bay 5, chestnut 4, gray 0

Otto: 49 points
   9  troika        bay 2, bay 2, bay 2
   9  troika        gray 1, gray 1, gray 1
   7  parade        chestnut 2, chestnut 3, chestnut 4
   6  perfect rare  pearl 1
   6  perfect rare  gold 3
   4  pair          bay 5, bay 5
   4  pair          black 1, black 1
   4  pair          gray 2, gray 2
   0  no team       black 4, chestnut 3, gray 3

Wren: 55 points
  15  four-in-hand  chestnut 1, chestnut 1, chestnut 1, chestnut 1
  12  grand parade  gray 0, gray 1, gray 2, gray 3
   9  troika        black 1, black 1, black 1
   7  parade        chestnut 2, chestnut 3, chestnut 4
   4  pair          black 2, black 2
   4  pair          pearl 0, pearl 0
   2  rare          gold 1
   2  rare          gold 2

What each painter's dapples did to each score:
  painted by  You  Mabel  Otto  Wren
  You         0    +15    +5    +1
  Mabel       -8   0      +12   +3
  Otto        0    -1     0     +13
  Wren        +1   0      +2    0

Wren wins with 55.
