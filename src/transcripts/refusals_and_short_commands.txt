=== Round 1 of 2, turn 1 of 10 ===

     horse                     for you  for Mabel
  a  Thistle  bay 0            -        -
  b  Flint    bay 2       **   -        -
  c  Drift    black 1     *    -        -
  d  Ivy      black 3     ***  -        -
  e  Heather  black 3     ***  -        -
  f  Chester  chestnut 1  *    -        -
  g  Sorrel   chestnut 3  ***  -        -
  h  Nettle   gray 0           -        -
  i  Fennel   gray 1      *    -        -
  j  Poppy    gray 2      **   -        -

This herd goes to Mabel, and 6 of it will come back to you.
Keep which horse?
To leave the game, type quit in full.
Type a letter, or one of: advice, plans, rules, teams, memory, back, quit.
No horse in this herd has that letter.
The dapple has to go on a horse that you pass, and not on the one you keep.
Type a letter, or one of: advice, plans, rules, teams, memory, back, quit.

No herd that you've passed is on its way back.

     horse                     for you  for Mabel
  a  Thistle  bay 0            -        -
  b  Flint    bay 2       **   -        -
  c  Drift    black 1     *    -        -
  d  Ivy      black 3     ***  -        -
  e  Heather  black 3     ***  -        -
  f  Chester  chestnut 1  *    -        -
  g  Sorrel   chestnut 3  ***  -        -
  h  Nettle   gray 0           -        -
  i  Fennel   gray 1      *    -        -
  j  Poppy    gray 2      **   -        -

This herd goes to Mabel, and 6 of it will come back to you.
Keep which horse?

     horse                    for Mabel  if it comes back
  a  Thistle  bay 0 > 1       -          -
  b  Flint    bay 2 > 3       -          -
  d  Ivy      black 3 > 4     -          -
  e  Heather  black 3 > 4     -          -
  f  Chester  chestnut 1 > 2  -          -
  g  Sorrel   chestnut 3 > 4  -          -
  h  Nettle   gray 0 > 1      -          -
  i  Fennel   gray 1 > 2      -          -
  j  Poppy    gray 2 > 3      -          -

You're keeping Drift. Dapple which horse?
The dapple has to go on a horse that you pass, and not on the one you keep.
To leave the game, type quit in full.
Type a letter, or one of: advice, plans, rules, teams, memory, back, quit.

You're keeping Drift (black 1), and dappling Chester (to chestnut 2).
Press Enter to pass the herd, or type back.
Press Enter to pass the herd, or type back.
No horse in this herd has that letter.

You keep Drift (black 1).
You dapple Chester (now chestnut 2).
Mabel keeps Toffee (gold 3) for +6.
Otto keeps Tansy (chestnut 3).
Wren keeps Pippin (gray 3).

=== Round 1 of 2, turn 2 of 10 ===

  stables   You  Mabel  Otto  Wren
  bay       -    -      -     -
  black     1    -      -     -
  chestnut  -    -      3     -
  gray      -    -      -     3
  pearl     -    -      -     -
  gold      -    3      -     -
  points    0    6      0     0

     horse                     for you  for Mabel
  a  Willow   bay 0            -        -
  b  Barley   black 0          -        -
  c  Dusty    black 0          -        -
  d  Biscuit  black 1     *    +4       -
  e  Fern     black 1     *    +4       -
  f  Yarrow   black 3     ***  -        -
  g  Briar    chestnut 2  **   -        -
  h  Lupin    gray 1      *    -        -
  i  Cedar    gray 3      ***  -        -

This herd goes to Mabel, and 5 of it will come back to you.
Keep which horse?

You: 0 points
   0  no team       black 1

Mabel: 6 points
   6  perfect rare  gold 3

Otto: 0 points
   0  no team       chestnut 3

Wren: 0 points
   0  no team       gray 3

     horse                     for you  for Mabel
  a  Willow   bay 0            -        -
  b  Barley   black 0          -        -
  c  Dusty    black 0          -        -
  d  Biscuit  black 1     *    +4       -
  e  Fern     black 1     *    +4       -
  f  Yarrow   black 3     ***  -        -
  g  Briar    chestnut 2  **   -        -
  h  Lupin    gray 1      *    -        -
  i  Cedar    gray 3      ***  -        -

This herd goes to Mabel, and 5 of it will come back to you.
Keep which horse?

Each turn, keep one horse from the herd in your hand. Then paint one more dapple
on another, and pass the rest on. Spoil a horse for your neighbor, or perfect
one for yourself: the herd comes back four turns later, if any of it is left.

"bay 2" is a bay horse with two dapples. Each horse scores in at most one team,
and your best grouping is found for you.

  pair           4  two with the same coat and dapples
  troika         9  three of them
  four-in-hand  15  four of them
  parade         7  three of a coat, with dapples counting up: gray 1, 2, 3
  grand parade  12  four of them
  rainbow       10  a bay, a black, a chestnut and a gray with equal dapples
  rare           2  a pearl or a gold, by itself
  perfect rare   6  a pearl 1 or a gold 3, by itself

There are two rounds of ten turns, and you keep your stable between them.
Type a letter to keep that horse, or "c f" to keep c and dapple f in one go.
You can also type rules, teams, memory (the herds you passed), back or quit.
For help with a move, type advice or plans.

     horse                     for you  for Mabel
  a  Willow   bay 0            -        -
  b  Barley   black 0          -        -
  c  Dusty    black 0          -        -
  d  Biscuit  black 1     *    +4       -
  e  Fern     black 1     *    +4       -
  f  Yarrow   black 3     ***  -        -
  g  Briar    chestnut 2  **   -        -
  h  Lupin    gray 1      *    -        -
  i  Cedar    gray 3      ***  -        -

This herd goes to Mabel, and 5 of it will come back to you.
Keep which horse?
You put down your brush. The game is left unfinished.
To go on from here, start it with these options:
  --seed 7 --moves cf
