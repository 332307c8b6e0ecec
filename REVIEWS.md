# Reviews

## 2027-01-07, at 8c81cbc
**No bug was found.**

### What was tried
- 800 whole games (seeds 0 to 399, against both styles of rivals) were compared with a separate
  model that has its own scorer. The player moved at random, followed the coach, hoarded one coat or
  piled dapples on one horse. Every rival's move, hint, advice, plan, memory, score, last table and
  winner matched, including 64 shared wins and a horse with 12 dapples. No line passed 80 columns,
  and no game took a second. The model's usual rivals were copied from the code, so that doesn't
  judge how well they play.
- Each of those games had a wrong line on every turn. Each was also left at a random turn, with a
  horse chosen, and its printed options led to the same final scores.
- 100 games without `--gentle`, with `advice` and `plans` on every turn, printed exactly what the
  build from before that option prints.
- Options: repeated, reordered, empty, negative, out of range, not text, and with moves that aren't
  allowed or one move too many.
- Input: CR LF, a byte-order mark, a NUL, a 300 MB line, a folder, closed input and the game's own
  output. On a terminal: Ctrl-C, Ctrl-D within a line, an arrow key and a whole game pasted at once.
  Output to a full device exits with 101.

### For the owner to decide
README.md gives each of these, so none counts as a bug.
1. **Ctrl-C loses the game.** With `--seed 7 --gentle`, type `a b` and then Ctrl-C. Nothing is
   printed, while `quit` or Ctrl-D prints the options to go on. A player who leaves this way has to
   work out every move again from the screen. Should Ctrl-C print them too?
2. **Leaving out `--gentle` takes up another game, with no warning.** After
   `--seed 7 --gentle --moves abababab`, you own bay 0, bay 3 and two black 1s. Without `--gentle`,
   the same letters are accepted, and you own two bay 0s and two bay 3s. Adding it to a usual game's
   options does the reverse. The printed options are right, so this takes a slip in copying them.
3. **`plans` can send you after a horse that's gone.** With
   `--seed 0 --gentle --moves ababababababababababababababab`, it lists "black 0 +5" beside Pickle and
   Drift. That's turn 7 of the last round, when you've held every herd, and none has a black 0.
   Should a plan be left out once the player could know that?

## 2027-01-07, second review, at cc7e045
**No bug was found.** The first point for the owner comes close to one.

### What was tried
- 1,600 whole games (seeds 1000 to 1199, both styles of rivals, four ways of playing) were played
  through a pipe, one question at a time, and their screens were checked against each other, with no
  model of the rivals. The grids, wrapped ones too, and the team sheets held exactly the horses that
  the news gave. Every team was one of README.md's, at its points, and each painter's "for +N" added
  up to its final score. "gained N dapples" and "It wears your dapple" were always right. No answer
  took much over 0.1 s.
- How well they play, in wins out of 200, counting shared ones. Gentle rivals are easier, as `--help`
  says, and the coach beats taking the most points.

  | The player | Usual rivals | Gentle rivals |
  |-|-:|-:|
  | moves at random | 0 | 1 |
  | takes the most points | 12 | 61 |
  | follows the coach | 36 | 159 |

- Old options still work: 200 usual games, taken up at their last move, ended the same in the builds
  from 9c9422c and 08cdbc6. A `--dev` build printed the same as the optimized one in 120 games.
- 3,060 seeds, some negative or a high bit apart, all dealt different first herds, and each kind of
  card came up about as often as the deck has it.
- On a terminal: a move left waiting for 11 minutes, stop and continue, a resize, non-blocking input,
  erased typing and a hang-up. Through a pipe: CR and LF arriving apart. From a pipe and a file:
  eleven odd endings while a move waits, which played it only when a blank line was really ended.

### For the owner to decide
The first review's three points are still open. These two are as the tickets asked, so neither counts
as a bug.
1. **With `--gentle`, "if it comes back" is for a horse that can't come back, in the top row.** Start
   with `--seed 1138 --gentle --moves hahagf`, and type `a`. The top row says
   `b  Bonnie  bay 1 > 2  -  improves to +4`, and `advice` recommends that dapple, with that hint.
   Go on with `a b`, `e a`, `c a` and `d a`. Bonnie comes back as a bay 5, worth nothing.
   She could never have come back as a bay 2: each gentle rival either keeps the first horse of its
   herd or dapples it. All 1,121 first horses that came back had gained exactly three dapples. The top
   row said "improves to" in that column at 15% of the gentle games' questions that have it.
   The gentle ticket says that the hints stay as they are. But rule 9 of NOTES.md wants a state in
   which the horse "could really get there", and this is much like the earlier ticket "A hint had me
   spoil the horse that I was waiting for". Should gentle hints count these dapples? If not, should
   README.md warn of it, and rule 9 allow it?
2. **`advice` can prefer a horse that `plans` shows is a dead end.** Start with
   `--seed 1051 --moves feeagdgdecdabccabahagafdaeadadcaba`, which is the game's last choice. Neither
   horse has points for you or for Wren. `plans` gives Rascal "black 4 +4", and Fig "-", since he's the
   last chestnut. The coach keeps Fig, and you lose with 46 to Otto's 49. Keeping Rascal wins with 50.
   The coach is meant to play as Otto does. Should it also know which coats are used up?
