# Notes

## Open questions about the spec
- **Are kept horses face up?** The spec only limits which hands a rival remembers. Here every stable
  is public, to you and to the rivals alike, since nobody could spoil a horse on purpose otherwise.
  Where a dapple was painted stays secret until that horse is seen again.
- **What happens to the last horse of a herd?** There's no other horse to dapple, so it's kept and
  nothing is painted. Discarding it instead would make the dapple before it pointless.
- **What is a team?** The spec names matched teams and rare coats, but gives no sizes or points. The
  deck, the teams and their points are our own, and README.md lists them.

## Rules that must always hold
1. On each turn I keep exactly one horse, and exactly one other horse of that herd gains one dapple,
   if there is another. The rest go to my neighbor.
2. A dapple is never removed or moved, and no horse is lost or copied.
3. No horse scores in more than one team, and I only score for horses that I own.
4. My score is the best that any legal grouping of my horses could make.
5. A rival never peeks. It knows only the face-up stables and the herds that it has held itself.
6. A slip of the keyboard never costs me a turn.
