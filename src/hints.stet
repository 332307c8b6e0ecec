// The numbers that are shown beside each horse in the player's herd.
import ./game { Game }
import ./horses { Horse, looks_of }
import ./moves { Move }
import ./scoring { points_added }
import ./standings { player, score }

// The points that one horse would add to each stable.
pub data Hint { for_player: Int, for_neighbor: Int }

// `kept` is the horse that the player has chosen this turn, if it has chosen one yet.
pub fn hint(game: Game, horse: Horse, kept: Horse? = none) -> Hint {
  // The neighbor is the painter that a turn hands the player's herd to.
  spec neighbors = game.painters[game.seat_after(player, 1)].stable
  spec own = game.painters[player].stable
  claim result.for_neighbor == score(neighbors + [horse]) - score(neighbors)
  claim result.for_player
    == if kept is some(first) {
      score(own + [first] + [horse]) - score(own + [first])
    } else {
      score(own + [horse]) - score(own)
    }

  view = game.view(player)
  stable = if kept is some(first) { view.stables[0] + [first] } else { view.stables[0] }
  Hint {
    for_player: points_added(looks_of(stable), horse.look),
    for_neighbor: points_added(looks_of(view.stables[1]), horse.look),
  }
}

// The hint for the horse at this position of the player's herd, before any has been chosen.
pub fn keep_hint(game: Game, at: Size) -> Hint {
  spec herd = game.painters[player].herd
  claim result.for_player == hint(game, herd[at]).for_player
  claim result.for_neighbor == hint(game, as_handed_on(herd, at)).for_neighbor

  held = game.painters[player].herd
  Hint {
    for_player: hint(game, held[at]).for_player,
    for_neighbor: hint(game, as_handed_on(held, at)).for_neighbor,
  }
}

// The horse at this position as the neighbor would get it, with no dapple that could be avoided.
fn as_handed_on(herd: [Horse], at: Size) -> Horse {
  require herd.size >= 2, at < herd.size

  // The player is never told the worth of a horse that the neighbor can't get.
  claim any move: Move { move.is_allowed(herd) and move.hands_on(herd, at, result) }

  claim every move: Move {
    if move.is_allowed(herd) and move.keep != at and move.dapple != at { result == herd[at] }
  }

  // With two horses, the one that isn't kept has to take the dapple.
  if herd.size == 2 { return Move { keep: 1 - at, dapple: at }.hand_on(herd)[0] }

  // Otherwise there's one horse to keep, and another to take the dapple.
  spec sparing = Move { keep: if at == 0 { 1 } else { 0 }, dapple: if at == 2 { 1 } else { 2 } }
  prove sparing.is_allowed(herd) and sparing.hands_on(herd, at, herd[at])
  herd[at]
}
