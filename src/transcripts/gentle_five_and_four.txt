=== Round 2 of 2, turn 6 of 10 ===

  stables   You        Mabel            Otto         Wren
  bay       -          1 1 2 2 3 3 4 4  1 3 3 4      1 3 4 5
  black     1 2 2 2 3  3                2 2 3 3 3 3  3
  chestnut  0 1 2 3    2 2 2 5          1 4          0 1 1 1 2 3
  gray      1 1 2 4    4                1            1
  pearl     1 1        0                0            -
  gold      -          -                2            1 2 3
  points    39         35               27           33

     horse                 for you  for Wren
  a  Fern    black 2  **   +5       -         gained 2 dapples
  b  Moss    black 0       +5       -         as you left it
  c  Willow  gray 2   **   +4       -         as you left it
  d  Echo    gray 2   **   +4       -         as you left it
  e  Storm   gray 3   ***  +8       -         as you left it

This herd goes to Wren, and 1 of it will come back to you.
Keep which horse?

     horse                for Wren        if it comes back
  b  Moss    black 0 > 1  improves to +6  improves to +5
  c  Willow  gray 2 > 3   -               spoils +8 to +4
  d  Echo    gray 2 > 3   -               spoils +8 to +4
  e  Storm   gray 3 > 4   -               spoils +4 to +0

The horse that comes back has to gain a dapple on its way.
The points if it comes back count that dapple.
Each gentle rival either keeps the top horse or dapples it.
Its points if it comes back count three more dapples in all.
You're keeping Fern. Dapple which horse?

     horse                 for you  for Wren
  a  Fern    black 2  **   +5       -         gained 2 dapples
  b  Moss    black 0       +5       -         as you left it
  c  Willow  gray 2   **   +4       -         as you left it
  d  Echo    gray 2   **   +4       -         as you left it
  e  Storm   gray 3   ***  +8       -         as you left it

This herd goes to Wren, and 1 of it will come back to you.
Keep which horse?

     horse                for Wren        if it comes back
  a  Fern    black 2 > 3  improves to +4  -
  c  Willow  gray 2 > 3   -               spoils +8 to +4
  d  Echo    gray 2 > 3   -               spoils +8 to +4
  e  Storm   gray 3 > 4   -               spoils +4 to +0

The horse that comes back has to gain a dapple on its way.
The points if it comes back count that dapple.
Each gentle rival either keeps the top horse or dapples it.
Its points if it comes back count three more dapples in all.
You're keeping Moss. Dapple which horse?

     horse                 for you  for Wren
  a  Fern    black 2  **   +5       -         gained 2 dapples
  b  Moss    black 0       +5       -         as you left it
  c  Willow  gray 2   **   +4       -         as you left it
  d  Echo    gray 2   **   +4       -         as you left it
  e  Storm   gray 3   ***  +8       -         as you left it

This herd goes to Wren, and 1 of it will come back to you.
Keep which horse?

You keep Fern (black 2) for +5.
You dapple Moss (now black 1).
Mabel keeps Aspen (black 1).
Otto keeps Holly (black 1) for +10.
Wren keeps Sparrow (gray 1) for +4. It wears your dapple.

=== Round 2 of 2, turn 7 of 10 ===

  stables   You          Mabel            Otto           Wren
  bay       -            1 1 2 2 3 3 4 4  1 3 3 4        1 3 4 5
  black     1 2 2 2 2 3  1 3              1 2 2 3 3 3 3  3
  chestnut  0 1 2 3      2 2 2 5          1 4            0 1 1 1 2 3
  gray      1 1 2 4      4                1              1 1
  pearl     1 1          0                0              -
  gold      -            -                2              1 2 3
  points    44           35               37             37

     horse                     for you  for Wren
  a  Magpie  chestnut 4  ****  -        -         gained 1 dapple
  b  Hazel   gray 0            +3       -         as you left it
  c  Daisy   gray 0            +3       -         as you left it
  d  Fennel  gray 3      ***   +8       -         as you left it

This herd goes to Wren, and won't come back.
Keep which horse?

     horse               for Wren
  b  Hazel   gray 0 > 1  improves to +5
  c  Daisy   gray 0 > 1  improves to +5
  d  Fennel  gray 3 > 4  -

You're keeping Magpie. Dapple which horse?
You put down your brush. The game is left unfinished.
To go on from here, start it with these options:
  --seed 37 --gentle --moves jagagcdadcdebccaabecfehgeacfab
