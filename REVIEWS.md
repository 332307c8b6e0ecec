# Reviews

## 2027-01-07, at 8c81cbc
**No bug was found.**

### What was tried
- 800 whole games (seeds 0 to 399, against both styles of rivals) were compared with a separate
  model that has its own scorer. The player moved at random, followed the coach, hoarded one coat or
  piled dapples on one horse. Every rival's move, hint, advice, plan, memory, score, last table and
  winner matched, including 64 shared wins and a horse with 12 dapples. No line passed 80 columns,
  and no game took a second. The model's usual rivals were copied from the code, so that doesn't
  judge how well they play.
- Each of those games had a wrong line on every turn. Each was also left at a random turn, with a
  horse chosen, and its printed options led to the same final scores.
- 100 games without `--gentle`, with `advice` and `plans` on every turn, printed exactly what the
  build from before that option prints.
- Options: repeated, reordered, empty, negative, out of range, not text, and with moves that aren't
  allowed or one move too many.
- Input: CR LF, a byte-order mark, a NUL, a 300 MB line, a folder, closed input and the game's own
  output. On a terminal: Ctrl-C, Ctrl-D within a line, an arrow key and a whole game pasted at once.
  Output to a full device exits with 101.

### For the owner to decide
README.md gives each of these, so none counts as a bug.
1. **Ctrl-C loses the game.** With `--seed 7 --gentle`, type `a b` and then Ctrl-C. Nothing is
   printed, while `quit` or Ctrl-D prints the options to go on. A player who leaves this way has to
   work out every move again from the screen. Should Ctrl-C print them too?
2. **Leaving out `--gentle` takes up another game, with no warning.** After
   `--seed 7 --gentle --moves abababab`, you own bay 0, bay 3 and two black 1s. Without `--gentle`,
   the same letters are accepted, and you own two bay 0s and two bay 3s. Adding it to a usual game's
   options does the reverse. The printed options are right, so this takes a slip in copying them.
3. **`plans` can send you after a horse that's gone.** With
   `--seed 0 --gentle --moves ababababababababababababababab`, it lists "black 0 +5" beside Pickle and
   Drift. That's turn 7 of the last round, when you've held every herd, and none has a black 0.
   Should a plan be left out once the player could know that?
