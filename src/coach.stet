// Advises the player on a move.
import ./forecast { Forecast }
import ./game { View }
import ./moves { Move, allowed_moves }
import ./rivals { Rival }

// Otto's move in the player's seat, among those that keep any horse that's been chosen. Unlike
// Otto, the coach knows that a horse that comes back alone has to gain a dapple.
pub fn advised_move(view: View, kept: Size?) -> Move uses nothing {
  claim result.is_allowed(view.herd)
  claim if kept is some(keep) { result.keep == keep }

  moves = allowed_moves(view.herd).filter(move => kept is none or kept == move.keep)
  Rival.otto.best_of(moves, view, Forecast(view, counts_forced_dapple: true))
}
