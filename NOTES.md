# Notes

## Open questions about the spec
None.

## Rules that must always hold
1. On each turn I keep exactly one horse, and exactly one other horse of that herd gains one dapple,
   if there is another. The rest go to my neighbor.
2. A dapple is never removed or moved, and no horse is lost or copied.
3. My score is the best that any legal grouping of my horses could make. No horse scores in more than
   one team, and I only score for horses that I own. The winner has the best score.
4. Nobody peeks. A rival knows only the face-up stables and the herds that it has held itself. The
   coach's advice and plans depend only on the stables, the herds that I've held and whether the
   rivals are gentle.
5. A rival remembers every herd that it has passed this round.
6. A gentle rival never keeps a horse when another in its herd would add more to its score.
7. A slip never costs me a turn: a move is played only when I give both its letters together, or
   press Enter after it's shown. No line but `quit` ends the game early.
8. Leaving, even by Ctrl-C, loses no move that I've played. A game that I take up again goes on
   exactly as if I'd never left, with everyone's memory intact.
9. The hints are true: each, in every column and for every size of herd, is what that horse would
   add to that stable, in a state in which it could really get there. No hint or `!` leaves out a
   dapple that gentle rivals are sure to put on a herd's first horse. On other horses, only a
   forced dapple is counted.
10. The coach doesn't mislead me. Its move is always allowed, every number that it shows is true of
    the best grouping, and no plan that I could still get is called out of reach.
11. Asking the coach changes nothing: my chosen horse or waiting move stays, and the game goes on as
    if I hadn't asked.
12. No line of the game is wider than 80 columns.

## Other rules
- Every stable is face up. Where a dapple was painted stays secret until that horse is seen again.
- All four painters move at once, so no rival sees your choice before it makes its own.
- With `--gentle`, each rival keeps the horse that adds the most to its own best score now, or the
  first of those on a tie, even at 0. It dapples the first of the other horses, if there is one. A
  herd is in the order in which it would be lettered for me. The first line ends ", gentle rivals)".
- A choice with only one answer isn't asked: the dapple in a herd of two, and the last horse, which
  is kept with nothing painted.
- Whenever the dapple question is shown for a herd of five, two lines above it say that the horse
  that comes back has to gain a dapple, and that its points count it. With `--gentle` and five or
  more horses, two lines just above the question say that the top horse's points count three dapples.
- Painters who tie for the top score share the win.
- Rare horses may also form pairs, larger matches and parades of their own coat, but not rainbows.
- A horse can gain any number of dapples.
- Replies ignore case. Two letters need a space or a comma between them, so that hitting two keys
  at once isn't a move. A move that's been played can't be taken back.
- Two letters are always a whole move. They replace a chosen horse, or a move that's waiting.
- While a move waits for Enter, the commands work as ever, and so do the refusals of two letters.
  Any other line that isn't blank only repeats "Press Enter". At the other questions, an empty line
  is refused. Blanks that the input ends on, with no Enter, don't play the move.
- `t` and `m` are short for `teams` and `memory`, and `help` and `?` mean `rules`. `advice` and
  `plans` have no short forms.
- `advice` shows the move that the usual Otto would make in my seat, ties included and even with
  `--gentle`, except that the coach expects a horse back with the dapples that a `!` counts. That
  goes for this herd and for those that I've passed. The rivals don't expect them. The coach guesses
  who keeps what from the horses as I left them, and a horse doesn't become first by such a guess.
  Once I've chosen a horse, or a move is waiting, the coach picks among the moves that keep that horse.
- For my stable, the coach hopes for no team that lacks a horse that's out of reach after the move's
  keep, which is the reach of that row of `plans`. That goes for the horse that it keeps, and for the
  one that it expects back from this herd. Each missing horse is judged by itself. In guessing at
  the rivals, it rules out nothing, and neither do they.
- Advice leaves out "for +0", and any hint of the dappled horse that's "-" or wouldn't be shown at
  the dapple question, so both with two horses left.
- `plans` has a row for each horse in my herd, whatever I've chosen. A plan is a coat and dapples
  that would add more to my stable after I kept that horse than it would now, and its points are what
  it would add after. Those that are out of reach after that keep are left out, before a row's three
  are chosen.
- A plan is marked if a horse that `memory` lists, or another of this herd, could come back as
  exactly that. With `--gentle`, each herd's first horse has the dapples that README.md gives. Any
  other has one more if it comes back alone, and otherwise none. None of a herd of four or fewer in
  my hand comes back.
- A row shows three plans at most, or "-". Most points come first, then marked ones, then coats in
  the grid's order, then fewer dapples.
- Between the final team sheets and the winner, a table shows each final score less the best score of
  those same horses without the dapples that each painter added in either round. A game that's left
  unfinished shows none of it.
- `quit` has to be typed in full. `q` is the key next to `a`, so it only says how to leave.
- The end of the input is the same as `quit`: no scores are printed, and the exit code is 0. A wrong
  option, or input that can't be read, exits with 2. Output that can't be written exits with 101,
  or with 141 for a closed pipe.
- Ctrl-C prints a line break and then just what `quit` prints, and the program ends as interrupted,
  which a shell shows as 130. A move that's being played is finished first, and no later line is
  answered. If that move ends the game, nothing follows the winner.
- The same seed, rivals and moves always give the same game. No file is written.
- Leaving after at least one move prints `--seed` and `--moves`, with every move since the deal in
  lower case. A move that's half chosen or waiting isn't listed. A gentle game has `--gentle`
  between them, since rule 8 needs the same rivals. The options stay on one line, which loses its
  indent if it would otherwise pass 80 columns.
- `--moves` takes up to 17 pairs, in either case. It's refused without `--seed`, or for an odd length,
  anything but letters, too many pairs or a move that isn't allowed on its turn. Then only a message
  is printed, on standard error.
- In a grid of stables that wouldn't fit in 80 columns, no cell is wider than 15 characters, and a
  longer run of dapples goes on below.
- A team sheet lists five horses to a line, or four where five wouldn't fit.
