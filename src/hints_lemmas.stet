// Which dapples can be avoided as a herd goes around, and whose stables the hints are for.
part of hints

// Each painter keeps another horse, and dapples a third for as long as there is one.
spec fn sparing_moves(herd: [Horse], at: Int, passes: Int) -> [Move] {
  require 0 <= at < herd.size <= Size.max_items(), 0 <= passes < herd.size

  claim result.size == passes
  claim dapples_gained(herd, at, result)
    == if passes > 0 and herd.size - passes == 1 { 1 } else { 0 }

  if passes == 0 { return [] }
  keep = if at == 0 { 1 } else { 0 }
  dapple = if herd.size == 2 { 1 - keep } else if at == 2 { 1 } else { 2 }
  [Move { keep, dapple }] + sparing_moves(herd.without(keep), max(at - 1, 0), passes - 1)
}

// Whatever the painters do, the horse that's left last gains a dapple.
proof fn last_horse_is_dappled(herd: [Horse], at: Int, moves: [Move]) {
  require 0 <= at < herd.size, 2 <= herd.size <= Size.max_items(), moves.size == herd.size - 1

  claim if dapples_gained(herd, at, moves) is some(count) { count >= 1 }

  move = moves[0]
  if herd.size > 2 and move.is_allowed(herd) and move.keep != at {
    last_horse_is_dappled(herd.without(move.keep), move.new_position(at), moves[1..])
  }
}

// From the player's view, the hints are for its own herd and stable, and for the stable of the
// painter that a turn hands that herd to.
pub proof fn view_has_the_right_stables(game: Game) {
  spec view = game.view(player)
  claim view.herd == game.painters[player].herd, view.stables[0] == game.painters[player].stable
  claim view.stables[1] == game.painters[game.seat_after(player, 1)].stable
}
