=== Round 1 of 2, turn 9 of 10 ===

  stables   You    Mabel  Otto     Wren
  bay       0 1 4  2 3    1        1 2 4
  black     1      2 2    2 2 3 3  3
  chestnut  3 3 3  2 2 4  4        1 1
  gray      -      -      1        1
  pearl     0      -      -        1
  gold      -      2      1        -
  points    11     10     10       10

     horse              for you  for Mabel
  a  Hazel  gray 2  **  -        -          gained 1 dapple
  b  Tansy  gray 2  **  -        -          as you left it

The horse that you don't keep gets your dapple, and goes to Mabel.
The points for Mabel count that dapple.
Keep which horse?

With Wren, and back in 1 turn. As you left them:
  Button  gray 2
  Pickle  gray 3

     horse              for you  for Mabel
  a  Hazel  gray 2  **  -        -          gained 1 dapple
  b  Tansy  gray 2  **  -        -          as you left it

The horse that you don't keep gets your dapple, and goes to Mabel.
The points for Mabel count that dapple.
Keep which horse?

     horse          would set up
  a  Hazel  gray 2  gray 2 +4
  b  Tansy  gray 2  gray 2 +4

Each is a horse to look for, and what it would then add.
A ! marks one that you've seen, and that could come back to you.

     horse              for you  for Mabel
  a  Hazel  gray 2  **  -        -          gained 1 dapple
  b  Tansy  gray 2  **  -        -          as you left it

The horse that you don't keep gets your dapple, and goes to Mabel.
The points for Mabel count that dapple.
Keep which horse?

You keep Hazel (gray 2).
You dapple Tansy (now gray 3).
Mabel keeps Juniper (gray 2) for +2.
Otto keeps River (chestnut 2). It wears your dapple.
Wren keeps Button (gray 3).

Each herd is down to its last horse.
You keep Pickle (gray 4).
Mabel keeps Tansy (gray 3). It wears your dapple.
Otto keeps Misty (gray 2). It wears your dapple.
Wren keeps Briar (gray 4).

=== After round 1 ===

You: 11 points
   9  troika        chestnut 3, chestnut 3, chestnut 3
   2  rare          pearl 0
   0  no team       bay 0, bay 1, bay 4, black 1, gray 2,
                    gray 4

Mabel: 12 points
  10  rainbow       bay 2, black 2, chestnut 2, gray 2
   2  rare          gold 2
   0  no team       bay 3, black 2, chestnut 2, chestnut 4, gray 3

Otto: 10 points
   4  pair          black 2, black 2
   4  pair          black 3, black 3
   2  rare          gold 1
   0  no team       bay 1, chestnut 2, chestnut 4, gray 1, gray 2

Wren: 10 points
   6  perfect rare  pearl 1
   4  pair          chestnut 1, chestnut 1
   0  no team       bay 1, bay 2, bay 4, black 3, gray 1,
                    gray 3, gray 4

Fresh herds are dealt, and they go around the other way.

=== Round 2 of 2, turn 1 of 10 ===

  stables   You    Mabel  Otto     Wren
  bay       0 1 4  2 3    1        1 2 4
  black     1      2 2    2 2 3 3  3
  chestnut  3 3 3  2 2 4  2 4      1 1
  gray      2 4    2 3    1 2      1 3 4
  pearl     0      -      -        1
  gold      -      2      1        -
  points    11     12     10       10

     horse                     for you  for Wren
  a  Kestrel  bay 1       *    +4       +4
  b  Badger   bay 3       ***  -        +12
  c  Scout    black 0          -        -
  d  Reed     black 0          -        -
  e  Echo     black 1     *    +4       +6
  f  Sparrow  black 2     **   -        -
  g  Pepper   black 3     ***  -        +4
  h  Magpie   chestnut 1  *    -        +5
  i  Toffee   chestnut 2  **   -        -
  j  Chester  gray 1      *    -        +4

This herd goes to Wren, and 6 of it will come back to you.
Keep which horse?

No herd that you've passed is on its way back.

     horse                     for you  for Wren
  a  Kestrel  bay 1       *    +4       +4
  b  Badger   bay 3       ***  -        +12
  c  Scout    black 0          -        -
  d  Reed     black 0          -        -
  e  Echo     black 1     *    +4       +6
  f  Sparrow  black 2     **   -        -
  g  Pepper   black 3     ***  -        +4
  h  Magpie   chestnut 1  *    -        +5
  i  Toffee   chestnut 2  **   -        -
  j  Chester  gray 1      *    -        +4

This herd goes to Wren, and 6 of it will come back to you.
Keep which horse?

     horse                would set up
  a  Kestrel  bay 1       bay 1 +5
  b  Badger   bay 3       bay 2 +12, bay 5 +7, bay 3 +4
  c  Scout    black 0     black 2 +7!, black 0 +4!
  d  Reed     black 0     black 2 +7!, black 0 +4!
  e  Echo     black 1     black 1 +5
  f  Sparrow  black 2     black 0 +7!, black 3 +7!, black 2 +4
  g  Pepper   black 3     black 2 +7!, black 3 +4
  h  Magpie   chestnut 1  gray 1 +10!, chestnut 1 +4, chestnut 2 +2!
  i  Toffee   chestnut 2  chestnut 2 +4, chestnut 1 +2!, chestnut 4 +2
  j  Chester  gray 1      gray 3 +12, chestnut 1 +10!, gray 0 +7

Each is a horse to look for, and what it would then add.
A ! marks one that you've seen, and that could come back to you.

     horse                     for you  for Wren
  a  Kestrel  bay 1       *    +4       +4
  b  Badger   bay 3       ***  -        +12
  c  Scout    black 0          -        -
  d  Reed     black 0          -        -
  e  Echo     black 1     *    +4       +6
  f  Sparrow  black 2     **   -        -
  g  Pepper   black 3     ***  -        +4
  h  Magpie   chestnut 1  *    -        +5
  i  Toffee   chestnut 2  **   -        -
  j  Chester  gray 1      *    -        +4

This herd goes to Wren, and 6 of it will come back to you.
Keep which horse?

The coach would play h b.
  Keep Magpie (chestnut 1).
  Dapple Badger (to bay 4).
    for Wren: spoils +12 to +4
    if it comes back: improves to +4

     horse                     for you  for Wren
  a  Kestrel  bay 1       *    +4       +4
  b  Badger   bay 3       ***  -        +12
  c  Scout    black 0          -        -
  d  Reed     black 0          -        -
  e  Echo     black 1     *    +4       +6
  f  Sparrow  black 2     **   -        -
  g  Pepper   black 3     ***  -        +4
  h  Magpie   chestnut 1  *    -        +5
  i  Toffee   chestnut 2  **   -        -
  j  Chester  gray 1      *    -        +4

This herd goes to Wren, and 6 of it will come back to you.
Keep which horse?
You put down your brush. The game is left unfinished.
To go on from here, start it with these options:
  --seed 51 --gentle --moves abiaabababbaababab
