Each turn, keep one horse from the herd in your hand. Then paint one more dapple
on another, and pass the rest on. Spoil a horse for your neighbor, or perfect
one for yourself: the herd comes back four turns later, if any of it is left.

"bay 2" is a bay horse with two dapples. Each horse scores in at most one team,
and your best grouping is found for you.

  pair           4  two with the same coat and dapples
  troika         9  three of them
  four-in-hand  15  four of them
  parade         7  three of a coat, with dapples counting up: gray 1, 2, 3
  grand parade  12  four of them
  rainbow       10  a bay, a black, a chestnut and a gray with equal dapples
  rare           2  a pearl or a gold, by itself
  perfect rare   6  a pearl 1 or a gold 3, by itself

There are two rounds of ten turns, and you keep your stable between them.
Type a letter to keep that horse, or "c f" to keep c and dapple f in one go.
You can also type rules, teams, memory (the herds you passed), back or quit.
For help with a move, type advice or plans.
