// The numbers that are shown beside each horse in the player's herd.
import ./game { Game }
import ./horses { Horse, looks_of }
import ./moves { Move }
import ./scoring { points_added }
import ./standings { player, score }

// The points that one horse would add to each stable.
pub data Hint { for_player: Int, for_neighbor: Int }

// This is private so that a screen can't ask about a horse that could never reach the stable.
fn worth(stable: [Horse], horse: Horse) -> Int {
  claim if stable.size < Size.max_items() { result == score(stable + [horse]) - score(stable) }

  points_added(looks_of(stable), horse.look)
}

// The neighbor is the painter that a turn hands the player's herd to.
spec fn neighbors_stable(game: Game) -> [Horse] { game.painters[game.seat_after(player, 1)].stable }

// The hint for the horse at this position of the player's herd, before any has been chosen.
pub fn keep_hint(game: Game, at: Size) -> Hint {
  spec herd = game.painters[player].herd
  claim result.for_player == worth(game.painters[player].stable, herd[at])
  claim result.for_neighbor == worth(neighbors_stable(game), as_handed_on(herd, at))

  view = game.view(player)
  Hint {
    for_player: worth(view.stables[0], view.herd[at]),
    for_neighbor: worth(view.stables[1], as_handed_on(view.herd, at)),
  }
}

// What the horse at this position would add to the neighbor's stable, if the player made this move.
pub fn points_if_passed(game: Game, move: Move, at: Size) -> Int {
  spec herd = game.painters[player].herd
  claim any horse: Horse {
    move.hands_on(herd, at, horse) and result == worth(neighbors_stable(game), horse)
  }

  view = game.view(player)
  worth(view.stables[1], move.hand_on(view.herd)[move.new_position(at)])
}

// What it would add to the player's own stable, beside the horse that's kept, if it came back.
pub fn points_if_back(game: Game, move: Move, at: Size) -> Int {
  spec painter = game.painters[player]
  claim result == worth(
    painter.stable + [painter.herd[move.keep]],
    move.hand_on(painter.herd)[move.new_position(at)],
  )

  view = game.view(player)
  horse = move.hand_on(view.herd)[move.new_position(at)]
  worth(view.stables[0] + [view.herd[move.keep]], horse)
}

// The horse at this position as the neighbor would get it, with no dapple that could be avoided.
fn as_handed_on(herd: [Horse], at: Size) -> Horse {
  require herd.size >= 2, at < herd.size

  // The player is never told the worth of a horse that the neighbor can't get.
  claim any move: Move { move.is_allowed(herd) and move.hands_on(herd, at, result) }

  claim every move: Move {
    if move.is_allowed(herd) and move.keep != at and move.dapple != at { result == herd[at] }
  }

  // With two horses, the one that isn't kept has to take the dapple.
  if herd.size == 2 { return Move { keep: 1 - at, dapple: at }.hand_on(herd)[0] }

  // Otherwise there's one horse to keep, and another to take the dapple.
  spec sparing = Move { keep: if at == 0 { 1 } else { 0 }, dapple: if at == 2 { 1 } else { 2 } }
  prove sparing.is_allowed(herd) and sparing.hands_on(herd, at, herd[at])
  herd[at]
}
