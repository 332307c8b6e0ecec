// What it means for a move to be played out, and what follows for a gentle rival.
part of turns

// The painter made this move, and no other choice. A herd of two leaves the neighbor one horse,
// which it keeps without being asked.
pub spec fn was_played_out(move: Move, seat: Seat, before: Game, after: Game) -> Bool {
  painter = before.painters[seat]
  if painter.herd.size > 2 { return was_played(move, seat, before, after) }
  stable = after.painters[seat].stable
  neighbors_stable = after.painters[before.seat_after(seat, 1)].stable
  move.is_allowed(painter.herd)
    and stable.last() is some(last)
    and stable == painter.stable + [painter.herd[move.keep]] + [last]
    and neighbors_stable.last() is some(handed_on)
    and move.leaves(painter.herd, [handed_on])
    and was_painted(move, painter, after.painters[seat])
}

// No horse that the painter held would have added more to its score than the one that it kept next.
pub spec fn kept_the_best(before: Painter, after: Painter) -> Bool {
  opaque

  kept = after.stable.get(before.stable.size) else return false
  every other in before.herd {
    score(before.stable + [other]) <= score(before.stable + [kept])
  }
}

proof fn gentle_rival_keeps_the_best(seat: Seat, before: Game, after: Game) {
  require not before.painters[seat].herd.is_empty()
  require was_played_out(gentle_move(before.view(seat)), seat, before, after)

  claim kept_the_best(before.painters[seat], after.painters[seat])
}
