# Dapple and Pass

Dapple and Pass is a drafting game for one person at a terminal. You and three computer painters
pass herds of horses around a table. On each turn you keep one horse for your stable, and paint a
permanent spot, called a dapple, on another. A dapple can spoil a horse for your neighbor, or perfect
it for when it comes back to you. Horses score in teams, and the best stable wins.

    stet build
    tmp/main                          # a new deal
    tmp/main --gentle                 # a new deal, against rivals that are easier to beat
    tmp/main --seed 7                 # the deal that showed this seed
    tmp/main --seed 7 --moves cfab    # that game, after the moves "c f" and "a b"

## The rules
There are two rounds of ten turns, and you keep your stable between them. Each round deals every
painter a herd of ten. On a turn, all four painters at once keep a horse, dapple another and pass the
rest on. So a herd comes back four turns later, if any of it is left. The last horse of a herd is kept
with nothing painted. You pass to Mabel in the first round, and the other way, to Wren, in the second.

A horse has a coat and any number of dapples, so "bay 2" is a bay horse with two dapples. The deck has
18 horses of each common coat (bay, black, chestnut and gray) and 4 of each rare one (pearl and gold).
They're printed with 0 to 3 dapples.

| Team | Points | Horses |
|-|-:|-|
| pair, troika, four-in-hand | 4, 9, 15 | two, three or four with the same coat and dapples |
| parade, grand parade | 7, 12 | three or four of one coat, with dapples counting up by one |
| rainbow | 10 | a bay, a black, a chestnut and a gray, with equal dapples |
| rare | 2 | a pearl or a gold, by itself |
| perfect rare | 6 | a pearl 1 or a gold 3, by itself |

Each horse scores in at most one team, and the game finds your best grouping for you. The highest
score after the second round wins, and painters who tie share the win.

## A first turn
Run `tmp/main --seed 4`. The game prints the rules, and then your first herd.

```text
=== Round 1 of 2, turn 1 of 10 ===

     horse                     for you  for Mabel
  a  Pickle   black 0          -        -
  b  Scout    black 1     *    -        -
  c  Poppy    black 1     *    -        -
  d  Fern     chestnut 0       -        -
  e  Blaze    chestnut 3  ***  -        -
  f  Kestrel  gray 1      *    -        -
  g  Olive    gray 1      *    -        -
  h  Thistle  gray 3      ***  -        -
  i  Aspen    pearl 0          +2       +2
  j  Fennel   gold 3      ***  +6       +6

This herd goes to Mabel, and 6 of it will come back to you.
Keep which horse?
```

The last two columns are hints. They show what each horse would add to your score and to your
neighbor's, as the stables stand now. Fennel is a perfect rare, so type `j` and Enter to keep him.

```text
     horse                    for Mabel       if it comes back
  a  Pickle   black 0 > 1     -               -
  b  Scout    black 1 > 2     -               -
  c  Poppy    black 1 > 2     -               -
  d  Fern     chestnut 0 > 1  -               -
  e  Blaze    chestnut 3 > 4  -               -
  f  Kestrel  gray 1 > 2      -               -
  g  Olive    gray 1 > 2      -               -
  h  Thistle  gray 3 > 4      -               -
  i  Aspen    pearl 0 > 1     improves to +6  improves to +6

You're keeping Fennel. Dapple which horse?
```

Now the hints show what your dapple would do. It would make Aspen perfect, but Mabel picks from this
herd long before you see it again. Type `b` and Enter to dapple Scout instead.

```text
You're keeping Fennel (gold 3), and dappling Scout (to black 2).
Press Enter to pass the herd, or type back.
```

Press Enter to play the move. You're told what everyone kept, and then the next turn begins.

```text
You keep Fennel (gold 3) for +6.
You dapple Scout (now black 2).
Mabel keeps Lark (gold 2) for +2.
Otto keeps Biscuit (pearl 1) for +6.
Wren keeps Cedar (bay 2).
```

You could also have typed `j b`, which gives both letters and is played at once.

## Commands
You can type these at any question.

| Type | To |
|-|-|
| `advice` | see the move that the coach would play |
| `plans` | see what keeping each horse would set up |
| `teams` | see everyone's best grouping so far |
| `memory` | see the herds that you passed, and that will come back |
| `back` | choose a different horse to keep |
| `rules` | read the rules again |
| `quit` | leave the game |

If you leave by `quit`, Ctrl-D or Ctrl-C after at least one move, the game prints the options that take
it up again from there. A move that's half chosen or waiting isn't played, and no file is written.

After the final scores, a table shows what each painter's dapples did to each score. A cell is the
column's final score, less the best score of the same horses without the row's painter's dapples.

## The rivals
The usual rivals watch the stables, remember the herds that they've passed, and guess what each painter
will take before those come back. **Mabel** loves to spoil a horse, **Wren** would rather paint for
her own future, and **Otto** does some of each.

With `--gentle`, all three play the same simple way, for you to learn against. Each keeps the horse
that adds the most to its own best score now, or the first of those in its herd on a tie, and dapples
the first of the other horses. A seed deals the same cards either way. The options that are printed
when you leave include `--gentle`, and without it the same moves would lead to another game.

## Dapples that a hint counts
Other painters may dapple a horse on its way, and a hint counts only the dapples that are sure.
- With two horses left, the one that you don't keep has to take your dapple, so its points for your
  neighbor count that dapple.
- From a herd of five, the one horse that comes back has to gain a dapple on its way. Its points "if it
  comes back" count that one, both without your own dapple and with it.
- Each gentle rival either keeps the first horse of a herd or dapples it. So with `--gentle`, the first
  horse that you pass on, and the first that `memory` lists for each herd, can come back only with
  three more dapples than you left on it, including any forced one. It gains only two if the second
  rival has kept a horse from in front of it. The other horses are counted as in a usual game.

## The coach
The coach knows only what you do, and asking it changes nothing.

`advice` shows the move that the usual Otto would make in your seat, even with `--gentle`, but for two
things. The coach expects a horse back with the dapples that are sure, and it hopes for no team of
yours that needs a horse that's out of reach. Once you've chosen a horse, it picks among the moves that
keep that one.

`plans` lists up to three horses to look for beside each horse of your herd. They're those that would
add more to your stable once you kept it than they would now, and that aren't out of reach.
"black 2 +7!" means that a black 2 would then add 7 points. The ! says that you've seen a horse that
could come back as exactly that, counting the dapples that are sure. Another painter may still keep it
or dapple it.

A horse is *out of reach* if it's a gold 0, which no card is, or if all the cards of its coat would be
in stables after your keep. From turn 4 of round 2 you've held every herd, so a horse is also out of
reach unless one of its coat could come back with that many dapples or fewer.

## What's proved
`stet prove` shows that these hold for every game. They're about what the program works out, and not
what it prints. They don't rule out a crash, since indexes, overflow and what each function requires
of its caller are checked at run time.

- **Scoring.** A stable's grouping uses only its own horses, and none twice, and no legal grouping
  scores more. The winners are exactly the painters with the top score.
- **Turns.** Each painter gains the horse that it chose, and passes on the rest with one more dapple
  where it chose. No horse is lost or copied, and no dapple is removed or moved. The game is over
  exactly when everyone has kept twenty horses.
- **No peeking.** A rival is given the stables, its herd and every herd that it passed this round, and
  can see no other horse. The same goes for the coach in your seat, and asking it changes nothing.
- **Gentle rivals** keep and dapple just the horses that are described above.
- **Your moves.** Only an allowed move is played, by a line with both its letters or by Enter after
  it's shown. A refused line keeps what you had chosen, and no line but `quit` ends the game early.
- **Going on.** The letters of any unfinished game are accepted. With the same cards and style of
  rivals, they lead to the very table that you left, with everyone's memory.
- **Hints.** The points for a horse in your herd are what it would add to your best score, or to your
  neighbor's. They count the sure dapples that are listed above, and no others but your own.
- **The coach's** move is allowed. A plan's points are what that horse would add after your keep, which
  is more than now. Going by the list of horses that could come back, no plan is out of reach, and
  none within reach is passed over for one with fewer points.
- **What the dapples did.** Each number for the last table is the difference that's described above.

## What's only tested
`stet test --scripts` tries the rest on chosen and random games. It also compares whole games, against
both styles of rivals, with a plain model of the table and its screens.

- All that's printed is only tested: the words, when they're shown, that each number is in its right
  place, and that no line is wider than 80 columns.
- So are the teams and their points, who sits where, and the deck. The proofs tell horses apart by
  name, and that no two cards share one is only tested.
- So are reading the options, dealing from a seed, reading lines, Ctrl-C, accepting the letters of an
  allowed move, and what a single letter chooses.
- So are the usual rivals' judgment, their use of their memory, and that each seed keeps its game.
- So is that the dapple question compares the right two moves, for the right style of rivals.
- So are the coach's choice of move, that it keeps the horse that you chose, and the numbers in its
  advice.
- So are the list of horses that could come back, the ! marks, the order of plans, that a row repeats
  none, and that a horse that's out of reach never comes to you.
