// The numbers that are shown beside each horse in the player's herd.
import ./game { Game }
import ./horses { Horse, looks_of }
import ./scoring { points_added }
import ./standings { player, score }

// The points that one horse would add to each stable.
pub data Hint { for_player: Int, for_neighbor: Int }

// `kept` is the horse that the player has chosen this turn, if it has chosen one yet.
pub fn hint(game: Game, horse: Horse, kept: Horse? = none) -> Hint {
  // The neighbor is the painter that a turn hands the player's herd to.
  spec neighbors = game.painters[game.seat_after(player, 1)].stable
  spec own = game.painters[player].stable
  claim result.for_neighbor == score(neighbors + [horse]) - score(neighbors)
  claim result.for_player
    == if kept is some(first) {
      score(own + [first] + [horse]) - score(own + [first])
    } else {
      score(own + [horse]) - score(own)
    }

  view = game.view(player)
  stable = if kept is some(first) { view.stables[0] + [first] } else { view.stables[0] }
  Hint {
    for_player: points_added(looks_of(stable), horse.look),
    for_neighbor: points_added(looks_of(view.stables[1]), horse.look),
  }
}
