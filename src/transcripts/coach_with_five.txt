=== Round 1 of 2, turn 6 of 10 ===

  stables   You  Mabel  Otto   Wren
  bay       2 2  -      -      2 2 2
  black     1    -      -      -
  chestnut  -    -      1      1 3
  gray      -    0 0 0  0 0 1  -
  pearl     -    0      1      -
  gold      2 3  2      -      -
  points    12   13     10     9

     horse                     for you  for Mabel
  a  Dusty   bay 4       ****  -        -          gained 2 dapples
  b  Flint   bay 1       *     -        -          as you left it
  c  Echo    black 2     **    -        -          as you left it
  d  Velvet  chestnut 3  ***   -        -          as you left it
  e  Hazel   gray 3      ***   -        -          gained 1 dapple

This herd goes to Mabel, and 1 of it will come back to you.
Keep which horse?

     horse                   for Mabel  if it comes back
  a  Dusty   bay 4 > 5       -          -
  b  Flint   bay 1 > 2       -          spoils +5 to +0
  c  Echo    black 2 > 3     -          -
  d  Velvet  chestnut 3 > 4  -          -

The horse that comes back has to gain a dapple on its way.
The points if it comes back count that dapple.
You're keeping Hazel. Dapple which horse?

With Hazel kept, the coach would play e a.
  Keep Hazel (gray 3).
  Dapple Dusty (to bay 5).

     horse                   for Mabel  if it comes back
  a  Dusty   bay 4 > 5       -          -
  b  Flint   bay 1 > 2       -          spoils +5 to +0
  c  Echo    black 2 > 3     -          -
  d  Velvet  chestnut 3 > 4  -          -

The horse that comes back has to gain a dapple on its way.
The points if it comes back count that dapple.
You're keeping Hazel. Dapple which horse?

     horse               would set up
  a  Dusty   bay 4       bay 4 +4, bay 3 +3!
  b  Flint   bay 1       bay 1 +4!, bay 3 +3!, bay 0 +3
  c  Echo    black 2     black 0 +7!, black 3 +7, black 2 +4
  d  Velvet  chestnut 3  chestnut 3 +4
  e  Hazel   gray 3      gray 3 +4!

Each is a horse to look for, and what it would then add.
A ! marks one that you've seen, and that could come back to you.

     horse                   for Mabel  if it comes back
  a  Dusty   bay 4 > 5       -          -
  b  Flint   bay 1 > 2       -          spoils +5 to +0
  c  Echo    black 2 > 3     -          -
  d  Velvet  chestnut 3 > 4  -          -

The horse that comes back has to gain a dapple on its way.
The points if it comes back count that dapple.
You're keeping Hazel. Dapple which horse?
You put down your brush. The game is left unfinished.
To go on from here, start it with these options:
  --seed 4 --moves jdidaeacaf
