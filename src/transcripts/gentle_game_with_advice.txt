=== Round 1 of 2, turn 1 of 10 ===

     horse                     for you  for Mabel
  a  Clover   bay 0            -        -
  b  Waffle   bay 2       **   -        -
  c  Biscuit  black 0          -        -
  d  Velvet   black 0          -        -
  e  Jasper   black 2     **   -        -
  f  Storm    black 3     ***  -        -
  g  Ziggy    black 3     ***  -        -
  h  Olive    chestnut 3  ***  -        -
  i  Bonnie   gray 0           -        -
  j  Indigo   gray 1      *    -        -

This herd goes to Mabel, and 6 of it will come back to you.
Keep which horse?

You keep Ziggy (black 3).
You dapple Clover (now bay 1).
Mabel keeps Ember (gold 3) for +6.
Otto keeps Fig (bay 1).
Wren keeps Breeze (bay 1).

=== Round 1 of 2, turn 2 of 10 ===

  stables   You  Mabel  Otto  Wren
  bay       -    -      1     1
  black     3    -      -     -
  chestnut  -    -      -     -
  gray      -    -      -     -
  pearl     -    -      -     -
  gold      -    3      -     -
  points    0    6      0     0

     horse                     for you  for Mabel
  a  Willow   bay 3       ***  -        -
  b  Basil    black 1     *    -        -
  c  Flint    black 1     *    -        -
  d  Sparrow  chestnut 0       -        -
  e  Yarrow   gray 0           -        -
  f  Magpie   gray 0           -        -
  g  Rowan    gray 1      *    -        -
  h  Hazel    gray 2      **   -        -
  i  Toffee   gray 2      **   -        -

This herd goes to Mabel, and 5 of it will come back to you.
Keep which horse?

You keep Yarrow (gray 0).
You dapple Willow (now bay 4).
Mabel keeps Clover (bay 1). It wears your dapple.
Otto keeps Rusty (bay 1) for +4.
Wren keeps Kestrel (bay 3).

=== Round 1 of 2, turn 3 of 10 ===

  stables   You  Mabel  Otto  Wren
  bay       -    1      1 1   1 3
  black     3    -      -     -
  chestnut  -    -      -     -
  gray      0    -      -     -
  pearl     -    -      -     -
  gold      -    3      -     -
  points    0    6      4     0

     horse                      for you  for Mabel
  a  Sorrel   bay 4       ****  -        -
  b  Fennel   bay 3       ***   -        -
  c  Cricket  black 1     *     -        -
  d  Pebble   black 2     **    -        -
  e  Lupin    chestnut 1  *     -        -
  f  Nettle   chestnut 2  **    -        -
  g  Bramble  gray 0            +4       -
  h  Acorn    gray 1      *     -        -

This herd goes to Mabel, and 4 of it will come back to you.
Keep which horse?

The coach would play g d.
  Keep Bramble (gray 0) for +4.
  Dapple Pebble (to black 3).
    if it comes back: improves to +4

     horse                      for you  for Mabel
  a  Sorrel   bay 4       ****  -        -
  b  Fennel   bay 3       ***   -        -
  c  Cricket  black 1     *     -        -
  d  Pebble   black 2     **    -        -
  e  Lupin    chestnut 1  *     -        -
  f  Nettle   chestnut 2  **    -        -
  g  Bramble  gray 0            +4       -
  h  Acorn    gray 1      *     -        -

This herd goes to Mabel, and 4 of it will come back to you.
Keep which horse?

     horse                    for Mabel  if it comes back
  a  Sorrel   bay 4 > 5       -          -
  b  Fennel   bay 3 > 4       -          -
  c  Cricket  black 1 > 2     -          -
  d  Pebble   black 2 > 3     -          improves to +4
  e  Lupin    chestnut 1 > 2  -          -
  f  Nettle   chestnut 2 > 3  -          -
  h  Acorn    gray 1 > 2      -          -

Each gentle rival either keeps the top horse or dapples it.
Its points if it comes back count three more dapples in all.
You're keeping Bramble. Dapple which horse?

You're keeping Bramble (gray 0), and dappling Pebble (to black 3).
Press Enter to pass the herd, or type back.

You keep Bramble (gray 0) for +4.
You dapple Pebble (now black 3).
Mabel keeps Willow (bay 4). It wears your dapple.
Otto keeps Waffle (bay 3).
Wren keeps Tansy (pearl 0) for +2.

=== Round 1 of 2, turn 4 of 10 ===

  stables   You  Mabel  Otto   Wren
  bay       -    1 4    1 1 3  1 3
  black     3    -      -      -
  chestnut  -    -      -      -
  gray      0 0  -      -      -
  pearl     -    -      -      0
  gold      -    3      -      -
  points    4    6      4      2

     horse                       for you  for Mabel
  a  Poppy    bay 5       *****  -        -
  b  Meadow   black 0            -        -
  c  Sage     black 2     **     -        -
  d  Ginger   black 2     **     -        -
  e  Truffle  chestnut 0         -        -
  f  Dusty    chestnut 2  **     -        -
  g  Button   gold 2      **     +2       +2

This herd goes to Mabel, and 3 of it will come back to you.
Keep which horse?

You keep Button (gold 2) for +2.
You dapple Ginger (now black 3).
Mabel keeps Sorrel (bay 4) for +4.
Otto keeps Basil (black 2).
Wren keeps Biscuit (black 1).

=== Round 1 of 2, turn 5 of 10 ===

  stables   You  Mabel  Otto   Wren
  bay       -    1 4 4  1 1 3  1 3
  black     3    -      2      1
  chestnut  -    -      -      -
  gray      0 0  -      -      -
  pearl     -    -      -      0
  gold      2    3      -      -
  points    6    10     4      2

     horse                    for you  for Mabel
  a  Velvet  black 1     *    -        -          gained 1 dapple
  b  Jasper  black 2     **   -        -          as you left it
  c  Storm   black 3     ***  +4       -          as you left it
  d  Olive   chestnut 3  ***  -        -          as you left it
  e  Bonnie  gray 0           +5       -          as you left it
  f  Indigo  gray 1      *    -        -          as you left it

This herd goes to Mabel, and 2 of it will come back to you.
Keep which horse?

You keep Bonnie (gray 0) for +5.
You dapple Velvet (now black 2).
Mabel keeps Poppy (bay 5).
Otto keeps Fennel (bay 4).
Wren keeps Flint (black 2).

=== Round 1 of 2, turn 6 of 10 ===

  stables   You    Mabel    Otto     Wren
  bay       -      1 4 4 5  1 1 3 4  1 3
  black     3      -        2        1 2
  chestnut  -      -        -        -
  gray      0 0 0  -        -        -
  pearl     -      -        -        0
  gold      2      3        -        -
  points    11     10       4        2

     horse                    for you  for Mabel
  a  Sparrow  chestnut 1  *   -        -          gained 1 dapple
  b  Magpie   gray 0          +6       -          as you left it
  c  Rowan    gray 1      *   -        -          as you left it
  d  Hazel    gray 2      **  -        -          as you left it
  e  Toffee   gray 2      **  -        -          as you left it

This herd goes to Mabel, and 1 of it will come back to you.
Keep which horse?

The coach would play b a.
  Keep Magpie (gray 0) for +6.
  Dapple Sparrow (to chestnut 2).

     horse                    for you  for Mabel
  a  Sparrow  chestnut 1  *   -        -          gained 1 dapple
  b  Magpie   gray 0          +6       -          as you left it
  c  Rowan    gray 1      *   -        -          as you left it
  d  Hazel    gray 2      **  -        -          as you left it
  e  Toffee   gray 2      **  -        -          as you left it

This herd goes to Mabel, and 1 of it will come back to you.
Keep which horse?

     horse                    for Mabel  if it comes back
  a  Sparrow  chestnut 1 > 2  -          -
  c  Rowan    gray 1 > 2      -          -
  d  Hazel    gray 2 > 3      -          -
  e  Toffee   gray 2 > 3      -          -

The horse that comes back has to gain a dapple on its way.
The points if it comes back count that dapple.
Each gentle rival either keeps the top horse or dapples it.
Its points if it comes back count three more dapples in all.
You're keeping Magpie. Dapple which horse?

You're keeping Magpie (gray 0), and dappling Sparrow (to chestnut 2).
Press Enter to pass the herd, or type back.

You keep Magpie (gray 0) for +6.
You dapple Sparrow (now chestnut 2).
Mabel keeps Velvet (black 2). It wears your dapple.
Otto keeps Sage (black 2) for +4.
Wren keeps Pebble (black 3) for +7. It wears your dapple.

=== Round 1 of 2, turn 7 of 10 ===

  stables   You      Mabel    Otto     Wren
  bay       -        1 4 4 5  1 1 3 4  1 3
  black     3        2        2 2      1 2 3
  chestnut  -        -        -        -
  gray      0 0 0 0  -        -        -
  pearl     -        -        -        0
  gold      2        3        -        -
  points    17       10       8        9

     horse                     for you  for Mabel
  a  Cricket  black 3     ***  +4       -          gained 2 dapples
  b  Lupin    chestnut 1  *    -        -          as you left it
  c  Nettle   chestnut 2  **   -        -          as you left it
  d  Acorn    gray 1      *    -        -          as you left it

This herd goes to Mabel, and won't come back.
Keep which horse?

You keep Cricket (black 3) for +4.
You dapple Lupin (now chestnut 2).
Mabel keeps Sparrow (chestnut 2). It wears your dapple.
Otto keeps Jasper (black 3).
Wren keeps Meadow (black 2).

=== Round 1 of 2, turn 8 of 10 ===

  stables   You      Mabel    Otto     Wren
  bay       -        1 4 4 5  1 1 3 4  1 3
  black     3 3      2        2 2 3    1 2 2 3
  chestnut  -        2        -        -
  gray      0 0 0 0  -        -        -
  pearl     -        -        -        0
  gold      2        3        -        -
  points    21       10       8        9

     horse                      for you  for Mabel
  a  Ginger   black 4     ****  -        -          gained 1 dapple
  b  Truffle  chestnut 0        -        -          as you left it
  c  Dusty    chestnut 2  **    -        +4         as you left it

This herd goes to Mabel, and won't come back.
Keep which horse?

You keep Truffle (chestnut 0).
You dapple Dusty (now chestnut 3).
Mabel keeps Lupin (chestnut 2) for +4. It wears your dapple.
Otto keeps Rowan (gray 2).
Wren keeps Storm (black 4) for +5.

=== Round 1 of 2, turn 9 of 10 ===

  stables   You      Mabel    Otto     Wren
  bay       -        1 4 4 5  1 1 3 4  1 3
  black     3 3      2        2 2 3    1 2 2 3 4
  chestnut  0        2 2      -        -
  gray      0 0 0 0  -        2        -
  pearl     -        -        -        0
  gold      2        3        -        -
  points    21       14       8        14

     horse                     for you  for Mabel
  a  Olive   chestnut 4  ****  -        -          gained 1 dapple
  b  Indigo  gray 1      *     -        -          as you left it

The horse that you don't keep gets your dapple, and goes to Mabel.
The points for Mabel count that dapple.
Keep which horse?

You keep Indigo (gray 1).
You dapple Olive (now chestnut 5).
Mabel keeps Ginger (black 4). It wears your dapple.
Otto keeps Nettle (chestnut 3).
Wren keeps Hazel (gray 3).

Each herd is down to its last horse.
You keep Toffee (gray 3).
Mabel keeps Olive (chestnut 5). It wears your dapple.
Otto keeps Dusty (chestnut 4). It wears your dapple.
Wren keeps Acorn (gray 2).

=== After round 1 ===

You: 21 points
  15  four-in-hand  gray 0, gray 0, gray 0, gray 0
   4  pair          black 3, black 3
   2  rare          gold 2
   0  no team       chestnut 0, gray 1, gray 3

Mabel: 14 points
   6  perfect rare  gold 3
   4  pair          bay 4, bay 4
   4  pair          chestnut 2, chestnut 2
   0  no team       bay 1, bay 5, black 2, black 4, chestnut 5

Otto: 8 points
   4  pair          bay 1, bay 1
   4  pair          black 2, black 2
   0  no team       bay 3, bay 4, black 3, chestnut 3, chestnut 4,
                    gray 2

Wren: 14 points
  12  grand parade  black 1, black 2, black 3, black 4
   2  rare          pearl 0
   0  no team       bay 1, bay 3, black 2, gray 2, gray 3

Fresh herds are dealt, and they go around the other way.

=== Round 2 of 2, turn 1 of 10 ===

  stables   You          Mabel    Otto     Wren
  bay       -            1 4 4 5  1 1 3 4  1 3
  black     3 3          2 4      2 2 3    1 2 2 3 4
  chestnut  0            2 2 5    3 4      -
  gray      0 0 0 0 1 3  -        2        2 3
  pearl     -            -        -        0
  gold      2            3        -        -
  points    21           14       8        14

     horse                     for you  for Wren
  a  Chester  bay 0            -        -
  b  Comet    bay 0            -        -
  c  Lark     bay 2       **   -        +7
  d  Fable    chestnut 1  *    -        -
  e  Misty    chestnut 1  *    -        -
  f  Moss     chestnut 1  *    -        -
  g  Scout    chestnut 3  ***  -        +2
  h  Dancer   chestnut 3  ***  -        +2
  i  Blaze    pearl 1     *    +6       +6
  j  Domino   gold 1      *    +2       +2

This herd goes to Wren, and 6 of it will come back to you.
Keep which horse?

You keep Blaze (pearl 1) for +6.
You dapple Lark (now bay 3).
Mabel keeps Juniper (black 3) for +7.
Otto keeps Pickle (gray 3) for +10.
Wren keeps Rascal (gray 1) for +7.

=== Round 2 of 2, turn 2 of 10 ===

  stables   You          Mabel    Otto     Wren
  bay       -            1 4 4 5  1 1 3 4  1 3
  black     3 3          2 3 4    2 2 3    1 2 2 3 4
  chestnut  0            2 2 5    3 4      -
  gray      0 0 0 0 1 3  -        2 3      1 2 3
  pearl     1            -        -        0
  gold      2            3        -        -
  points    27           21       18       21

     horse                    for you  for Wren
  a  Maple   bay 1       *    -        +4
  b  Ivy     bay 0            -        -
  c  Pippin  black 1     *    -        -
  d  Quill   chestnut 0       +4       -
  e  Echo    chestnut 0       +4       -
  f  Daisy   chestnut 1  *    -        -
  g  Minnow  gray 0           -        +5
  h  Amber   gray 3      ***  +4       -
  i  Apple   gold 2      **   +2       +2

This herd goes to Wren, and 5 of it will come back to you.
Keep which horse?

You keep Quill (chestnut 0) for +4.
You dapple Ivy (now bay 1).
Mabel keeps Badger (pearl 1) for +6.
Otto keeps Nutmeg (pearl 0) for +2.
Wren keeps Lark (bay 3) for +4. It wears your dapple.

=== Round 2 of 2, turn 3 of 10 ===

  stables   You          Mabel    Otto     Wren
  bay       -            1 4 4 5  1 1 3 4  1 3 3
  black     3 3          2 3 4    2 2 3    1 2 2 3 4
  chestnut  0 0          2 2 5    3 4      -
  gray      0 0 0 0 1 3  -        2 3      1 2 3
  pearl     1            1        0        0
  gold      2            3        -        -
  points    31           27       20       25

     horse                     for you  for Wren
  a  Aspen    bay 3       ***  -        +5
  b  Heather  bay 1       *    -        +4
  c  Cocoa    bay 1       *    -        +4
  d  Marble   black 0          -        +2
  e  Reed     chestnut 0       +5       -
  f  Gale     chestnut 2  **   -        -
  g  Cinder   gray 2      **   +7       -
  h  Drift    gray 2      **   +7       -

This herd goes to Wren, and 4 of it will come back to you.
Keep which horse?

You keep Reed (chestnut 0) for +5.
You dapple Aspen (now bay 4).
Mabel keeps Cedar (black 1) for +5.
Otto keeps Chester (bay 1) for +5.
Wren keeps Minnow (gray 0) for +5.

=== Round 2 of 2, turn 4 of 10 ===

  stables   You          Mabel    Otto       Wren
  bay       -            1 4 4 5  1 1 1 3 4  1 3 3
  black     3 3          1 2 3 4  2 2 3      1 2 2 3 4
  chestnut  0 0 0        2 2 5    3 4        -
  gray      0 0 0 0 1 3  -        2 3        0 1 2 3
  pearl     1            1        0          0
  gold      2            3        -          -
  points    36           32       25         30

     horse                     for you  for Wren
  a  Holly    black 3     ***  +5       +2
  b  Barley   black 0          -        +2
  c  Pepper   chestnut 0       +6       -
  d  Thistle  chestnut 2  **   -        -
  e  River    gray 0           -        -
  f  Briar    gray 1      *    +4       -
  g  Fern     gray 3      ***  +4       -

This herd goes to Wren, and 3 of it will come back to you.
Keep which horse?

The coach would play a b.
  Keep Holly (black 3) for +5.
  Dapple Barley (to black 1).
    for Wren: spoils +2 to +0
    if it comes back: spoils +6 to +0

     horse                     for you  for Wren
  a  Holly    black 3     ***  +5       +2
  b  Barley   black 0          -        +2
  c  Pepper   chestnut 0       +6       -
  d  Thistle  chestnut 2  **   -        -
  e  River    gray 0           -        -
  f  Briar    gray 1      *    +4       -
  g  Fern     gray 3      ***  +4       -

This herd goes to Wren, and 3 of it will come back to you.
Keep which horse?

     horse                    for Wren         if it comes back
  b  Barley   black 0 > 1     spoils +2 to +0  spoils +6 to +0
  c  Pepper   chestnut 0 > 1  -                spoils +6 to +0
  d  Thistle  chestnut 2 > 3  -                -
  e  River    gray 0 > 1      -                improves to +4
  f  Briar    gray 1 > 2      -                improves to +7
  g  Fern     gray 3 > 4      -                spoils +4 to +0

Each gentle rival either keeps the top horse or dapples it.
Its points if it comes back count three more dapples in all.
You're keeping Holly. Dapple which horse?

You're keeping Holly (black 3), and dappling Barley (to black 1).
Press Enter to pass the herd, or type back.

You keep Holly (black 3) for +5.
You dapple Barley (now black 1).
Mabel keeps Comet (bay 1) for +4.
Otto keeps Ivy (bay 1) for +6. It wears your dapple.
Wren keeps Heather (bay 1) for +4.

=== Round 2 of 2, turn 5 of 10 ===

  stables   You          Mabel      Otto         Wren
  bay       -            1 1 4 4 5  1 1 1 1 3 4  1 1 3 3
  black     3 3 3        1 2 3 4    2 2 3        1 2 2 3 4
  chestnut  0 0 0        2 2 5      3 4          -
  gray      0 0 0 0 1 3  -          2 3          0 1 2 3
  pearl     1            1          0            0
  gold      2            3          -            -
  points    41           36         31           34

     horse                    for you  for Wren
  a  Fable   chestnut 2  **   -        -         gained 1 dapple
  b  Misty   chestnut 1  *    -        -         as you left it
  c  Moss    chestnut 1  *    -        -         as you left it
  d  Scout   chestnut 3  ***  -        -         as you left it
  e  Dancer  chestnut 3  ***  -        -         as you left it
  f  Domino  gold 1      *    +2       +2        as you left it

This herd goes to Wren, and 2 of it will come back to you.
Keep which horse?

With Mabel, and back in 1 turn. As you left them:
  Maple   bay 1
  Pippin  black 1
  Echo    chestnut 0
  Daisy   chestnut 1
  Amber   gray 3
  Apple   gold 2

With Otto, and back in 2 turns. As you left them:
  Aspen   bay 4
  Cocoa   bay 1
  Marble  black 0
  Gale    chestnut 2
  Cinder  gray 2
  Drift   gray 2

With Wren, and back in 3 turns. As you left them:
  Barley   black 1
  Pepper   chestnut 0
  Thistle  chestnut 2
  River    gray 0
  Briar    gray 1
  Fern     gray 3

     horse                    for you  for Wren
  a  Fable   chestnut 2  **   -        -         gained 1 dapple
  b  Misty   chestnut 1  *    -        -         as you left it
  c  Moss    chestnut 1  *    -        -         as you left it
  d  Scout   chestnut 3  ***  -        -         as you left it
  e  Dancer  chestnut 3  ***  -        -         as you left it
  f  Domino  gold 1      *    +2       +2        as you left it

This herd goes to Wren, and 2 of it will come back to you.
Keep which horse?

You: 41 points
  15  four-in-hand  gray 0, gray 0, gray 0, gray 0
   9  troika        black 3, black 3, black 3
   9  troika        chestnut 0, chestnut 0, chestnut 0
   6  perfect rare  pearl 1
   2  rare          gold 2
   0  no team       gray 1, gray 3

Mabel: 36 points
  12  grand parade  black 1, black 2, black 3, black 4
   6  perfect rare  pearl 1
   6  perfect rare  gold 3
   4  pair          bay 1, bay 1
   4  pair          bay 4, bay 4
   4  pair          chestnut 2, chestnut 2
   0  no team       bay 5, chestnut 5

Otto: 31 points
  15  four-in-hand  bay 1, bay 1, bay 1, bay 1
  10  rainbow       bay 3, black 3, chestnut 3, gray 3
   4  pair          black 2, black 2
   2  rare          pearl 0
   0  no team       bay 4, chestnut 4, gray 2

Wren: 34 points
  12  grand parade  black 1, black 2, black 3, black 4
  12  grand parade  gray 0, gray 1, gray 2, gray 3
   4  pair          bay 1, bay 1
   4  pair          bay 3, bay 3
   2  rare          pearl 0
   0  no team       black 2

     horse                    for you  for Wren
  a  Fable   chestnut 2  **   -        -         gained 1 dapple
  b  Misty   chestnut 1  *    -        -         as you left it
  c  Moss    chestnut 1  *    -        -         as you left it
  d  Scout   chestnut 3  ***  -        -         as you left it
  e  Dancer  chestnut 3  ***  -        -         as you left it
  f  Domino  gold 1      *    +2       +2        as you left it

This herd goes to Wren, and 2 of it will come back to you.
Keep which horse?

You keep Moss (chestnut 1).
You dapple Fable (now chestnut 3).
Mabel keeps Maple (bay 3) for +3.
Otto keeps Cinder (gray 2) for +4.
Wren keeps Barley (black 1). It wears your dapple.

=== Round 2 of 2, turn 6 of 10 ===

  stables   You          Mabel        Otto         Wren
  bay       -            1 1 3 4 4 5  1 1 1 1 3 4  1 1 3 3
  black     3 3 3        1 2 3 4      2 2 3        1 1 2 2 3 4
  chestnut  0 0 0 1      2 2 5        3 4          -
  gray      0 0 0 0 1 3  -            2 2 3        0 1 2 3
  pearl     1            1            0            0
  gold      2            3            -            -
  points    41           39           35           34

     horse                    for you  for Wren
  a  Pippin  black 2     **   -        +4        gained 1 dapple
  b  Echo    chestnut 0       +6       -         as you left it
  c  Daisy   chestnut 1  *    +4       -         as you left it
  d  Amber   gray 3      ***  +4       -         as you left it
  e  Apple   gold 2      **   +2       +2        as you left it

This herd goes to Wren, and 1 of it will come back to you.
Keep which horse?

You keep Daisy (chestnut 1) for +4.
You dapple Amber (now gray 4).
Mabel keeps Aspen (bay 6) for +5. It wears your dapple.
Otto keeps Pepper (chestnut 1).
Wren keeps Domino (gold 1) for +2.

=== Round 2 of 2, turn 7 of 10 ===

  stables   You          Mabel          Otto         Wren
  bay       -            1 1 3 4 4 5 6  1 1 1 1 3 4  1 1 3 3
  black     3 3 3        1 2 3 4        2 2 3        1 1 2 2 3 4
  chestnut  0 0 0 1 1    2 2 5          1 3 4        -
  gray      0 0 0 0 1 3  -              2 2 3        0 1 2 3
  pearl     1            1              0            0
  gold      2            3              -            1
  points    45           44             35           36

     horse                   for you  for Wren
  a  Cocoa   bay 2       **  -        -         gained 1 dapple
  b  Marble  black 0         -        +7        as you left it
  c  Gale    chestnut 2  **  -        -         as you left it
  d  Drift   gray 2      **  +7       -         as you left it

This herd goes to Wren, and won't come back.
Keep which horse?

You keep Drift (gray 2) for +7.
You dapple Marble (now black 1).
Mabel keeps Thistle (chestnut 3).
Otto keeps Fable (chestnut 4) for +4. It wears your dapple.
Wren keeps Pippin (black 2) for +4.

=== Round 2 of 2, turn 8 of 10 ===

  stables   You            Mabel          Otto         Wren
  bay       -              1 1 3 4 4 5 6  1 1 1 1 3 4  1 1 3 3
  black     3 3 3          1 2 3 4        2 2 3        1 1 2 2 2 3 4
  chestnut  0 0 0 1 1      2 2 3 5        1 3 4 4      -
  gray      0 0 0 0 1 2 3  -              2 2 3        0 1 2 3
  pearl     1              1              0            0
  gold      2              3              -            1
  points    52             44             39           40

     horse               for you  for Wren
  a  River  gray 1  *    -        -         gained 1 dapple
  b  Briar  gray 1  *    -        -         as you left it
  c  Fern   gray 3  ***  -        -         as you left it

This herd goes to Wren, and won't come back.
Keep which horse?

You keep River (gray 1).
You dapple Briar (now gray 2).
Mabel keeps Misty (chestnut 2) for +5.
Otto keeps Echo (chestnut 1) for +4.
Wren keeps Marble (black 1) for +4. It wears your dapple.

=== Round 2 of 2, turn 9 of 10 ===

  stables   You              Mabel          Otto         Wren
  bay       -                1 1 3 4 4 5 6  1 1 1 1 3 4  1 1 3 3
  black     3 3 3            1 2 3 4        2 2 3        1 1 1 2 2 2 3 4
  chestnut  0 0 0 1 1        2 2 2 3 5      1 1 3 4 4    -
  gray      0 0 0 0 1 1 2 3  -              2 2 3        0 1 2 3
  pearl     1                1              0            0
  gold      2                3              -            1
  points    52               49             43           44

     horse                     for you  for Wren
  a  Scout   chestnut 4  ****  -        -         gained 1 dapple
  b  Dancer  chestnut 3  ***   -        -         as you left it

The horse that you don't keep gets your dapple, and goes to Wren.
The points for Wren count that dapple.
Keep which horse?

You keep Scout (chestnut 4).
You dapple Dancer (now chestnut 4).
Mabel keeps Apple (gold 2) for +2.
Otto keeps Cocoa (bay 3).
Wren keeps Briar (gray 2). It wears your dapple.

Each herd is down to its last horse.
You keep Amber (gray 6). It wears your dapple.
Mabel keeps Gale (chestnut 3) for +4.
Otto keeps Fern (gray 4).
Wren keeps Dancer (chestnut 4). It wears your dapple.

=== Final scores ===

You: 52 points
  15  four-in-hand  gray 0, gray 0, gray 0, gray 0
   9  troika        black 3, black 3, black 3
   9  troika        chestnut 0, chestnut 0, chestnut 0
   7  parade        gray 1, gray 2, gray 3
   6  perfect rare  pearl 1
   4  pair          chestnut 1, chestnut 1
   2  rare          gold 2
   0  no team       chestnut 4, gray 1, gray 6

Mabel: 55 points
  12  grand parade  bay 3, bay 4, bay 5, bay 6
  12  grand parade  black 1, black 2, black 3, black 4
   9  troika        chestnut 2, chestnut 2, chestnut 2
   6  perfect rare  pearl 1
   6  perfect rare  gold 3
   4  pair          bay 1, bay 1
   4  pair          chestnut 3, chestnut 3
   2  rare          gold 2
   0  no team       bay 4, chestnut 5

Otto: 43 points
  15  four-in-hand  bay 1, bay 1, bay 1, bay 1
  10  rainbow       bay 3, black 3, chestnut 3, gray 3
   4  pair          black 2, black 2
   4  pair          chestnut 1, chestnut 1
   4  pair          chestnut 4, chestnut 4
   4  pair          gray 2, gray 2
   2  rare          pearl 0
   0  no team       bay 3, bay 4, gray 4

Wren: 44 points
  12  grand parade  gray 0, gray 1, gray 2, gray 3
   9  troika        black 1, black 1, black 1
   7  parade        black 2, black 3, black 4
   4  pair          bay 1, bay 1
   4  pair          bay 3, bay 3
   4  pair          black 2, black 2
   2  rare          pearl 0
   2  rare          gold 1
   0  no team       chestnut 4, gray 2

What each painter's dapples did to each score:
  painted by  You  Mabel  Otto  Wren
  You         0    +13    +4    +2
  Mabel       0    +4     -1    -7
  Otto        +5   -8     0     +4
  Wren        +4   +3     +5    0

Mabel wins with 55.
