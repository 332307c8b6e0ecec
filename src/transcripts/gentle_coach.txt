=== Round 1 of 2, turn 1 of 10 ===

     horse                     for you  for Mabel
  a  Pickle   black 0          -        -
  b  Scout    black 1     *    -        -
  c  Poppy    black 1     *    -        -
  d  Fern     chestnut 0       -        -
  e  Blaze    chestnut 3  ***  -        -
  f  Kestrel  gray 1      *    -        -
  g  Olive    gray 1      *    -        -
  h  Thistle  gray 3      ***  -        -
  i  Aspen    pearl 0          +2       +2
  j  Fennel   gold 3      ***  +6       +6

This herd goes to Mabel, and 6 of it will come back to you.
Keep which horse?

The coach would play j a.
  Keep Fennel (gold 3) for +6.
  Dapple Pickle (to black 1).

     horse                     for you  for Mabel
  a  Pickle   black 0          -        -
  b  Scout    black 1     *    -        -
  c  Poppy    black 1     *    -        -
  d  Fern     chestnut 0       -        -
  e  Blaze    chestnut 3  ***  -        -
  f  Kestrel  gray 1      *    -        -
  g  Olive    gray 1      *    -        -
  h  Thistle  gray 3      ***  -        -
  i  Aspen    pearl 0          +2       +2
  j  Fennel   gold 3      ***  +6       +6

This herd goes to Mabel, and 6 of it will come back to you.
Keep which horse?

     horse                would set up
  a  Pickle   black 0     black 0 +4
  b  Scout    black 1     black 1 +4!
  c  Poppy    black 1     black 1 +4!
  d  Fern     chestnut 0  chestnut 0 +4
  e  Blaze    chestnut 3  chestnut 3 +4
  f  Kestrel  gray 1      gray 1 +4!
  g  Olive    gray 1      gray 1 +4!
  h  Thistle  gray 3      gray 3 +4
  i  Aspen    pearl 0     -
  j  Fennel   gold 3      -

Each is a horse to look for, and what it would then add.
A ! marks one that you've seen, and that could come back to you.

     horse                     for you  for Mabel
  a  Pickle   black 0          -        -
  b  Scout    black 1     *    -        -
  c  Poppy    black 1     *    -        -
  d  Fern     chestnut 0       -        -
  e  Blaze    chestnut 3  ***  -        -
  f  Kestrel  gray 1      *    -        -
  g  Olive    gray 1      *    -        -
  h  Thistle  gray 3      ***  -        -
  i  Aspen    pearl 0          +2       +2
  j  Fennel   gold 3      ***  +6       +6

This herd goes to Mabel, and 6 of it will come back to you.
Keep which horse?

Each turn, keep one horse from the herd in your hand. Then paint one more dapple
on another, and pass the rest on. Spoil a horse for your neighbor, or perfect
one for yourself: the herd comes back four turns later, if any of it is left.

"bay 2" is a bay horse with two dapples. Each horse scores in at most one team,
and your best grouping is found for you.

  pair           4  two with the same coat and dapples
  troika         9  three of them
  four-in-hand  15  four of them
  parade         7  three of a coat, with dapples counting up: gray 1, 2, 3
  grand parade  12  four of them
  rainbow       10  a bay, a black, a chestnut and a gray with equal dapples
  rare           2  a pearl or a gold, by itself
  perfect rare   6  a pearl 1 or a gold 3, by itself

There are two rounds of ten turns, and you keep your stable between them.
Type a letter to keep that horse, or "c f" to keep c and dapple f in one go.
You can also type rules, teams, memory (the herds you passed), back or quit.
For help with a move, type advice or plans.

     horse                     for you  for Mabel
  a  Pickle   black 0          -        -
  b  Scout    black 1     *    -        -
  c  Poppy    black 1     *    -        -
  d  Fern     chestnut 0       -        -
  e  Blaze    chestnut 3  ***  -        -
  f  Kestrel  gray 1      *    -        -
  g  Olive    gray 1      *    -        -
  h  Thistle  gray 3      ***  -        -
  i  Aspen    pearl 0          +2       +2
  j  Fennel   gold 3      ***  +6       +6

This herd goes to Mabel, and 6 of it will come back to you.
Keep which horse?
You put down your brush. The game is left unfinished.
