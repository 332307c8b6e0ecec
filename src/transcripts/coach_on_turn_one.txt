=== Round 1 of 2, turn 1 of 10 ===

     horse                     for you  for Mabel
  a  Thistle  bay 0            -        -
  b  Flint    bay 2       **   -        -
  c  Drift    black 1     *    -        -
  d  Ivy      black 3     ***  -        -
  e  Heather  black 3     ***  -        -
  f  Chester  chestnut 1  *    -        -
  g  Sorrel   chestnut 3  ***  -        -
  h  Nettle   gray 0           -        -
  i  Fennel   gray 1      *    -        -
  j  Poppy    gray 2      **   -        -

This herd goes to Mabel, and 6 of it will come back to you.
Keep which horse?
Type a letter, or one of: advice, plans, rules, teams, memory, back, quit.

Each turn, keep one horse from the herd in your hand. Then paint one more dapple
on another, and pass the rest on. Spoil a horse for your neighbor, or perfect
one for yourself: the herd comes back four turns later, if any of it is left.

"bay 2" is a bay horse with two dapples. Each horse scores in at most one team,
and your best grouping is found for you.

  pair           4  two with the same coat and dapples
  troika         9  three of them
  four-in-hand  15  four of them
  parade         7  three of a coat, with dapples counting up: gray 1, 2, 3
  grand parade  12  four of them
  rainbow       10  a bay, a black, a chestnut and a gray with equal dapples
  rare           2  a pearl or a gold, by itself
  perfect rare   6  a pearl 1 or a gold 3, by itself

There are two rounds of ten turns, and you keep your stable between them.
Type a letter to keep that horse, or "c f" to keep c and dapple f in one go.
You can also type rules, teams, memory (the herds you passed), back or quit.
For help with a move, type advice or plans.

     horse                     for you  for Mabel
  a  Thistle  bay 0            -        -
  b  Flint    bay 2       **   -        -
  c  Drift    black 1     *    -        -
  d  Ivy      black 3     ***  -        -
  e  Heather  black 3     ***  -        -
  f  Chester  chestnut 1  *    -        -
  g  Sorrel   chestnut 3  ***  -        -
  h  Nettle   gray 0           -        -
  i  Fennel   gray 1      *    -        -
  j  Poppy    gray 2      **   -        -

This herd goes to Mabel, and 6 of it will come back to you.
Keep which horse?

     horse                would set up
  a  Thistle  bay 0       bay 0 +4
  b  Flint    bay 2       bay 2 +4
  c  Drift    black 1     black 1 +4
  d  Ivy      black 3     black 3 +4!
  e  Heather  black 3     black 3 +4!
  f  Chester  chestnut 1  chestnut 1 +4
  g  Sorrel   chestnut 3  chestnut 3 +4
  h  Nettle   gray 0      gray 0 +4
  i  Fennel   gray 1      gray 1 +4
  j  Poppy    gray 2      gray 2 +4

Each is a horse to look for, and what it would then add.
A ! marks one that you've seen, and that could come back to you.

     horse                     for you  for Mabel
  a  Thistle  bay 0            -        -
  b  Flint    bay 2       **   -        -
  c  Drift    black 1     *    -        -
  d  Ivy      black 3     ***  -        -
  e  Heather  black 3     ***  -        -
  f  Chester  chestnut 1  *    -        -
  g  Sorrel   chestnut 3  ***  -        -
  h  Nettle   gray 0           -        -
  i  Fennel   gray 1      *    -        -
  j  Poppy    gray 2      **   -        -

This herd goes to Mabel, and 6 of it will come back to you.
Keep which horse?

The coach would play j i.
  Keep Poppy (gray 2).
  Dapple Fennel (to gray 2).
    if it comes back: improves to +4

     horse                     for you  for Mabel
  a  Thistle  bay 0            -        -
  b  Flint    bay 2       **   -        -
  c  Drift    black 1     *    -        -
  d  Ivy      black 3     ***  -        -
  e  Heather  black 3     ***  -        -
  f  Chester  chestnut 1  *    -        -
  g  Sorrel   chestnut 3  ***  -        -
  h  Nettle   gray 0           -        -
  i  Fennel   gray 1      *    -        -
  j  Poppy    gray 2      **   -        -

This herd goes to Mabel, and 6 of it will come back to you.
Keep which horse?
You put down your brush. The game is left unfinished.
