# Dapple and Pass

A drafting game for the terminal. You and three computer painters pass herds of horses around the
table. Each turn you keep one horse and paint a permanent dapple on another, to spoil it for your
neighbor or to perfect it for its return. The best stable after two rounds of ten turns wins.

    stet build
    tmp/main                          # a new deal
    tmp/main --seed 7                 # the deal that showed this seed
    tmp/main --seed 7 --moves cfab    # that game, after the moves "c f" and "a b"
    tmp/main --gentle                 # a new deal, against gentle rivals

## Playing
Type a horse's letter to keep it, and then the letter of the one to dapple. The move is shown, and
Enter plays it. `c f` gives both letters, and is played at once.
Beside each horse you see what it would add to your stable and to your neighbor's, as they stand now.
The other painters may choose to dapple a horse on its way, so a hint counts only the dapples that
can't be avoided. With two horses left, the one that you don't keep has to take your dapple, so its
points for your neighbor count that dapple. From a herd of five, the one horse that comes back has to
gain a dapple on its way, so its points "if it comes back" count that one, both without your own
dapple and with it.

Each gentle rival either keeps the first horse of a herd or dapples it. So with `--gentle`, the first
horse that you pass on, and the first that `memory` lists for each herd, can come back only with three
more dapples than you left on it, or two if the second rival has kept a horse from in front of it. That
includes any forced dapple. "If it comes back", the ! marks and the coach all count these. The other
horses are counted as in a usual game, though a rival may still dapple them.

| Type | To |
|-|-|
| `advice` | see the move that the coach would play |
| `plans` | see what keeping each horse would set up |
| `teams` | see everyone's best grouping so far |
| `memory` | see the herds that you passed, and that will come back |
| `back` | choose a different horse to keep |
| `rules` | read the rules again |
| `quit` | leave the game |

If you leave by `quit`, Ctrl-D or Ctrl-C after at least one move, the game prints the options that take
it up again from there. A move that's half chosen or waiting isn't played. No file is written.

"bay 2" is a bay horse with two dapples. Each horse scores in at most one team.

| Team | Points | Horses |
|-|-:|-|
| pair, troika, four-in-hand | 4, 9, 15 | two, three or four with the same coat and dapples |
| parade, grand parade | 7, 12 | three or four of one coat, with dapples counting up by one |
| rainbow | 10 | a bay, a black, a chestnut and a gray, with equal dapples |
| rare | 2 | a pearl or a gold, by itself |
| perfect rare | 6 | a pearl 1 or a gold 3, by itself |

The deck has 18 horses of each common coat and 4 of each rare one, printed with 0 to 3 dapples.

The rivals watch the stables, remember the herds that they've passed, and guess what each painter
will take before those come back. **Mabel** loves to spoil a horse, **Wren** would rather paint for
her own future, and **Otto** does some of each. In the first round you pass to Mabel. In the second,
she passes to you.

With `--gentle`, all three play the same simple way, for you to learn against. Each keeps the horse
that adds the most to its own best score now, or the first of those in its herd on a tie, and dapples
the first of the other horses. A seed deals the same cards either way. The options that are printed
when you leave include `--gentle`, and without it the same moves would lead to another game.

## The coach
`advice` and `plans` work at every question, and change nothing. The coach knows only what you do.

`advice` shows the move that the usual Otto would make in your seat, even with `--gentle`, except that
the coach expects a horse to come back with the dapples that it's sure to gain, and hopes for no team
of yours that needs a horse that's out of reach (see below). Once you've chosen a horse, it picks among
the moves that keep that one.

`plans` lists up to three horses to look for beside each horse of your herd: those that would add
more to your stable once you kept it than they would now. "black 2 +7!" means that a black 2 would
then add 7 points, and the ! that you've seen a horse that could come back to you as exactly that.

Plans that are *out of reach* are left out: gold 0, which no card is, and a coat whose cards would then
all be in stables. From turn 4 of round 2 you've held every herd, so a horse is also out of reach unless
one of its coat could come back with that many dapples or fewer, counted as for the ! marks. The rest
may still never come. Even a horse with a ! may be kept or dappled by another painter.

After the game, a table shows what each painter's dapples did to each score. A cell is the column's
final score, less the best score of the same horses without the dapples that the row's painter added.

## What's proved
- **Scoring.** The grouping that's found for a stable uses only its horses, and none twice. Its score
  is the sum of its teams' points, and no legal grouping scores more. That the teams and their points
  match the table above is only tested.
- **The winners** are exactly the painters whose whole stable scores at least as much as every other.
- **Turns.** In a turn, each painter's stable gains the horse that it chose and changes in no other
  way. The rest of its herd goes to its neighbor unchanged, except for one more dapple on the horse
  that it chose, if any is left. Dealing leaves the stables alone, and the second round passes the
  other way. The game is over exactly when everyone has kept twenty horses. Who sits where is only
  tested.
- **Dapples.** From the deal to the end, no horse is lost or copied, and none changes its coat. A horse
  in a stable has the dapples that were printed on it, and one more for each move that dappled it.
  This tells horses apart by name, and that no two cards share a name is only tested.
- **No peeking.** What a rival is told depends only on the round, the stables, its herd and the
  herds that it passed itself. On every turn, the move that's played for it is the one that it chooses
  from just that, and the compiler ensures that it can consult nothing else.
- **Gentle rivals.** A gentle rival never keeps a horse when another in its herd would add more to its
  best score. It keeps the first of those that tie, and dapples the first of the other horses. All
  three rivals play in the style that the game began with, gentle or usual, in both rounds. That
  `--gentle` chooses the style is only tested, and so is that the usual games go as they always did.
- **Memory.** Each herd that a painter passes is added to its memory, as it left it, and nothing else
  is. A rival is given all of that memory, and a deal clears it. That the usual rivals make use of it
  is only tested.
- **Your moves.** A move is played only by a line that gives both its letters, or by a blank line
  after the move has been shown. Enter always plays it then. It's an allowed move, and it's played as
  it was read. Any other line leaves the table as it was, and a line that's refused also keeps the
  horse or the move that you had chosen. The only line that leaves the game early is `quit`. That
  the letters of an allowed move are accepted is only tested, and so are what a single letter chooses
  and the loop that reads the lines, with Ctrl-C.
- **Going on.** Each move that you play is listed, and nothing else is. The letters for any unfinished
  game are accepted, and with the same cards and style of rivals they lead to the very table that you
  left, with everyone's memory. Moves are accepted only if there are at most 17 pairs of letters, each
  allowed on its turn. Reading the command line and dealing from the seed are only tested.
- **Hints.** A hint's points are what the horse would add to the best score of your stable, or of
  the one that you pass to. They count the dapples that it can't avoid on its way there, and no others
  but the one that you're choosing. For the first horse that you pass to gentle rivals, that's exactly
  what it gains if it comes back, whichever horses they keep. At both questions, every hint is worked
  out for your own seat. That the dapple question compares the right two moves, with and without your
  dapple on that horse, is only tested, and so is that it's told the rivals' style.
- **Asking the coach.** `advice` and `plans` are understood at every question. They leave the table,
  the list of moves and your chosen horse or waiting move as they were. Their answers are worked out
  from just the round, the rivals' style, the stables, your herd, the herds that you passed and the
  horse that you've chosen, and the compiler ensures that they can consult nothing else.
- **Advice.** The move that the coach works out is allowed, and keeps any horse that it's asked to
  keep. Once it's told what's out of reach, it has no hope of a team that lacks such a horse. The rest
  is only tested: that it's told so for each keep, that it's asked to keep the horse that you chose,
  that its move is Otto's but for that and the sure dapples, and that its numbers are true.
- **Plans.** A plan's points are what that horse would add to your best score after the one that you
  keep, and that's more than it would add now. None is out of reach, going by the list of horses
  that could come back. Every other such horse is found, and none is passed over for one with fewer
  points. Making that list is only tested, and so are the ! marks, the order, and that a row never
  repeats a plan in place of another. That no horse that's called out of reach ever comes to you is
  tested on drawn games.
- **What the dapples did.** The number for a painter and a stable is that stable's best score, less
  the best score of the same horses without that painter's dapples.

The proofs are about what's worked out. All that's printed is only tested: the words, when they're
shown, and that each number is in the right row and column. So are the deck and the usual rivals'
judgment.

Whole games, against both styles of rivals, are compared with a plain model of the table, turn by
turn: what each painter knows, and the hints, stables, teams, memory, advice, plans, news and last
table on the screen. That no line is wider than 80 columns is tested on whole games, on lopsided
stables, and on the longest names with the most dapples.

The proofs don't rule out a crash. Overflow, indexes and what each function requires of its caller
are checked at run time.
