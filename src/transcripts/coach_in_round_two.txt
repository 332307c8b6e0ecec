=== Round 2 of 2, turn 3 of 10 ===

  stables   You          Mabel          Otto         Wren
  bay       0 1 2 2 2 3  6              3            1 2 3 5
  black     2 5          0 1 1 2 2 2 2  3            3
  chestnut  -            -              0 1 3 3 3 3  0 1 2 2 3
  gray      2 2          1 2 3          0 1 2 3      1 1
  pearl     -            1              -            -
  gold      2 3          -              -            -
  points    28           32             27           23

     horse                     for you  for Wren
  a  Truffle  bay 3       ***  -        -
  b  Fennel   bay 3       ***  -        -
  c  Holly    black 0          -        -
  d  Lupin    chestnut 0       -        -
  e  Heather  gray 1      *    -        +5
  f  Quill    gray 3      ***  -        -
  g  Rusty    gold 1      *    +2       +2
  h  Badger   gold 2      **   +2       +2

This herd goes to Wren, and 4 of it will come back to you.
Keep which horse?

The coach would play h e.
  Keep Badger (gold 2) for +2.
  Dapple Heather (to gray 2).
    for Wren: spoils +5 to +0
    if it comes back: improves to +5

     horse                     for you  for Wren
  a  Truffle  bay 3       ***  -        -
  b  Fennel   bay 3       ***  -        -
  c  Holly    black 0          -        -
  d  Lupin    chestnut 0       -        -
  e  Heather  gray 1      *    -        +5
  f  Quill    gray 3      ***  -        -
  g  Rusty    gold 1      *    +2       +2
  h  Badger   gold 2      **   +2       +2

This herd goes to Wren, and 4 of it will come back to you.
Keep which horse?

     horse                would set up
  a  Truffle  bay 3       bay 3 +4!, bay 1 +3, bay 4 +3
  b  Fennel   bay 3       bay 3 +4!, bay 1 +3, bay 4 +3
  c  Holly    black 0     black 1 +7!, black 0 +4
  d  Lupin    chestnut 0  chestnut 0 +4!
  e  Heather  gray 1      gray 1 +4!, gray 0 +3!, gray 3 +3!
  f  Quill    gray 3      gray 3 +4!, gray 1 +3!, gray 4 +3
  g  Rusty    gold 1      -
  h  Badger   gold 2      gold 2 +5

Each is a horse to look for, and what it would then add.
A ! marks one that you've seen, and that could come back to you.

     horse                     for you  for Wren
  a  Truffle  bay 3       ***  -        -
  b  Fennel   bay 3       ***  -        -
  c  Holly    black 0          -        -
  d  Lupin    chestnut 0       -        -
  e  Heather  gray 1      *    -        +5
  f  Quill    gray 3      ***  -        -
  g  Rusty    gold 1      *    +2       +2
  h  Badger   gold 2      **   +2       +2

This herd goes to Wren, and 4 of it will come back to you.
Keep which horse?
You put down your brush. The game is left unfinished.
To go on from here, start it with these options:
  --seed 13 --moves jaacacbccbcedaabbabihf
