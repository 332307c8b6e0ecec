# Notes

## Open questions about the spec
None.

## Rules that must always hold
1. On each turn I keep exactly one horse, and exactly one other horse of that herd gains one dapple,
   if there is another. The rest go to my neighbor.
2. A dapple is never removed or moved, and no horse is lost or copied.
3. My score is the best that any legal grouping of my horses could make. No horse scores in more than
   one team, and I only score for horses that I own. The winner has the best score.
4. Nobody peeks. A rival knows only the face-up stables and the herds that it has held itself. The
   coach's advice and plans depend only on the stables, the herds that I've held and whether the
   rivals are gentle.
5. A rival remembers every herd that it has passed this round.
6. A gentle rival never keeps a horse when another in its herd would add more to its score.
7. A slip never costs me a turn: a move is played only when I give both its letters together, or
   press Enter after it's shown. No line but `quit` ends the game early.
8. Leaving, even by Ctrl-C, loses no move that I've played. A game that I take up again goes on
   exactly as if I'd never left, with everyone's memory intact.
9. The hints are true: each, in every column and for every size of herd, is what that horse would
   add to that stable, in a state in which it could really get there. No hint or `!` leaves out a
   dapple that gentle rivals are sure to put on a herd's first horse. On other horses, only a
   forced dapple is counted.
10. The coach doesn't mislead me. Its move is always allowed, every number that it shows is true of
    the best grouping, and no plan that I could still get is called out of reach.
11. Asking the coach changes nothing: my chosen horse or waiting move stays, and the game goes on as
    if I hadn't asked.
12. No line of the game is wider than 80 columns.

## Other rules
### The table
- Where a rival painted a dapple stays secret until that horse is seen again.
- Rare horses may also form pairs, larger matches and parades of their own coat.
- A gentle rival's herd is in the order in which it would be lettered for me, and it keeps the first
  horse even if the tie is at 0.
- The same seed, rivals and moves always give the same game.

### Typing
- A choice with only one answer isn't asked: the dapple in a herd of two, and the last horse.
- Replies ignore case. Two letters need a space or a comma between them, so that hitting two keys
  at once isn't a move. A move that's been played can't be taken back.
- Two letters are always a whole move. They replace a chosen horse, or a move that's waiting.
- While a move waits for Enter, two letters are refused as at any question. Any other line that isn't
  blank or a command only repeats "Press Enter". At the other questions, an empty line is refused.
  Blanks that the input ends on, with no Enter, don't play the move.
- `t` and `m` are short for `teams` and `memory`, and `help` and `?` mean `rules`. No other command
  has a short form. `q` is the key next to `a`, so it only says to type `quit` in full.

### The screens
- With `--gentle`, the first line ends ", gentle rivals)".
- Whenever the dapple question is shown for a herd of five, two lines above it say that the horse
  that comes back has to gain a dapple, and that its points count it. With `--gentle` and five or
  more horses, two lines just above the question say that the top horse's points count three dapples.
- In a grid of stables that wouldn't fit in 80 columns, no cell is wider than 15 characters, and a
  longer run of dapples goes on below.
- A team sheet lists five horses to a line, or four where five wouldn't fit.
- The table of what the dapples did counts both rounds, and stands between the final team sheets and
  the winner.

### The coach
- `advice` breaks ties as Otto does. It counts the sure dapples both in this herd and in those that
  I've passed. It guesses who keeps what from the horses as I left them, and a horse doesn't become
  first by such a guess.
- The coach goes by what's out of reach after the keep of the move that it's judging, both for the
  horse that it keeps and for the one that it expects back from this herd. Each missing horse is judged
  by itself. In guessing at the rivals, it rules out nothing.
- Advice leaves out "for +0", and any hint of the dappled horse that's "-" or wouldn't be shown at
  the dapple question, so both with two horses left.
- `plans` has a row for each horse in my herd, whatever I've chosen, with "-" if it has no plan. Those
  out of reach are left out before a row's three are chosen. Most points come first, then marked ones,
  then coats in the grid's order, then fewer dapples.
- The horses that could come back, for a `!` or for what's in reach, are those that `memory` lists and
  the others of this herd, if it has five or more. One that comes back alone has its forced dapple.

### Leaving and going on
- The end of the input is the same as `quit`: no scores or last table are printed, and the exit code
  is 0. A wrong option, or input that can't be read, exits with 2. Output that can't be written exits
  with 101, or with 141 for a closed pipe.
- Ctrl-C prints a line break and then just what `quit` prints, and the program ends as interrupted,
  which a shell shows as 130. A move that's being played is finished first, and no later line is
  answered. If that move ends the game, nothing follows the winner.
- The options to go on are `--seed`, any `--gentle`, and then `--moves`, with every move since the deal
  in lower case. They stay on one line, which loses its indent if it would otherwise pass 80 columns.
- `--moves` takes up to 17 pairs, in either case. It's refused without `--seed`, or for an odd length,
  anything but letters, too many pairs or a move that isn't allowed on its turn. Then only a message
  is printed, on standard error.
