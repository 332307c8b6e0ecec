# Notes

## Open questions about the spec
- **Are kept horses face up?** The spec only limits which hands a rival remembers. Here every stable
  is public, to you and to the rivals alike, since nobody could spoil a horse on purpose otherwise.
  Where a dapple was painted stays secret until that horse is seen again.
- **What happens to the last horse of a herd?** There's no other horse to dapple, so it's kept and
  nothing is painted. Discarding it instead would make the dapple before it pointless.
- **What is a team?** The spec names matched teams and rare coats, but gives no sizes or points. The
  deck, the teams and their points are our own, and README.md lists them.
- **Should a move be confirmed?** A wrong key that's another horse's letter can complete a move, and
  so can `b` meant as `back`, or `h` as `help`. It's played at once. Asking "Sure?" would stop that,
  for 18 more lines in each game. Taking a move back wouldn't do, since you've then seen the
  next herd.
- **Should an unfinished game be protected?** Ctrl-D and Ctrl-C end it at once, and nothing is saved.
  It could ask first at a terminal, or print the moves so far, which restore it along with
  the seed.
- **Must every screen fit in 80 columns?** The grid of stables grows with the stables, and late in
  about one game in eight it's wider, so that a narrow terminal wraps it. It could put a long row of
  dapples on two lines.

## Rules that must always hold
1. On each turn I keep exactly one horse, and exactly one other horse of that herd gains one dapple,
   if there is another. The rest go to my neighbor.
2. A dapple is never removed or moved, and no horse is lost or copied.
3. No horse scores in more than one team, and I only score for horses that I own.
4. My score is the best that any legal grouping of my horses could make.
5. A rival never peeks. It knows only the face-up stables and the herds that it has held itself.
6. A line that isn't an allowed move never costs me a turn, and no line but `quit` ends the game
   early.
7. A rival remembers every herd that it has passed this round.
8. The winner has the best score.
9. The hints are true: each is what that horse would add to that stable, in a state in which it
   could really get there.

## Other rules
- All four painters move at once, so no rival sees your choice before it makes its own.
- A choice with only one answer isn't asked: the dapple in a herd of two, and the last horse.
- Painters who tie for the top score share the win.
- Rare horses may also form pairs, larger matches and parades of their own coat, but not rainbows.
- A horse can gain any number of dapples.
- Replies ignore case. Two letters need a space or a comma between them, so that hitting two keys
  at once isn't a move. A whole move can't be taken back.
- Two letters are always a whole move. At the dapple question, they replace the chosen horse.
- `t` and `m` are short for `teams` and `memory`, and `help` and `?` mean `rules`.
- `quit` has to be typed in full. `q` is the key next to `a`, so it only says how to leave.
- The end of the input is the same as `quit`: no scores are printed, and the exit code is 0. A wrong
  option, or input that can't be read, exits with 2. Output that can't be written exits with 101,
  or with 141 for a closed pipe.
- The same seed and the same moves always give the same game. Nothing is saved.
