// The computer painters.
import ./appraisal { Appraiser }
import ./game { View }
import ./horses { looks_of }
import ./moves { Move, allowed_moves }

// Spite is how much a point for the neighbor hurts, where a point of the rival's own is worth 1.
pub table Rival | title: Str | spite: F64 {
  mabel         | "Mabel"    | 0.6
  otto          | "Otto"     | 0.3
  wren          | "Wren"     | 0.1
}

// A rival is given a View and never the Game, so it has nothing to peek at.
pub fn Rival.choose(self, view: View) -> Move {
  require not view.herd.is_empty()

  var own = Appraiser(looks_of(view.stables[0])), neighbor = Appraiser(looks_of(view.stables[1]))
  moves = allowed_moves(view.herd)
  merits = moves.map(move => {
    handed_on = looks_of(move.hand_on(view.herd))
    own.worth(view.herd[move.keep].look) - @spite * neighbor.best_worth(handed_on)
  })

  moves[merits.find_max_by(merit => merit) else panic("a herd always allows a move")]
}
