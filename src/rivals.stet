// The computer painters.
import ./appraisal { Appraiser }
import ./forecast { Forecast }
import ./game { View }
import ./gentle { gentle_move }
import ./horses { looks_of }
import ./moves { Move, allowed_moves }
import ./outlook { Outlook }
import ./returning { PassedHerd }
import ./styles { Style }

// Beside a point that a rival can take now, spite is how much it minds a point for its neighbor,
// and patience is how much it values one that should come back to it.
pub table Rival | title: Str | spite: F64 | patience: F64 {
  mabel         | "Mabel"    | 0.6        | 0.3
  otto          | "Otto"     | 0.3        | 0.5
  wren          | "Wren"     | 0.1        | 0.7
}

// A rival is given a View and never the Game, so it has nothing to peek at.
pub fn Rival.move_in(self, style: Style, view: View) -> Move uses nothing {
  claim result.is_allowed(view.herd)
  claim if style is :usual { result == @choose(view) }
  claim if style is :gentle { result == gentle_move(view) }

  match style {
    :usual => @choose(view)
    :gentle => gentle_move(view)
  }
}

// The rival's usual move.
pub fn Rival.choose(self, view: View) -> Move uses nothing {
  require not view.herd.is_empty()

  claim result.is_allowed(view.herd)

  @best_move(allowed_moves(view.herd), view, :rival)
}

// The one of these moves that the rival likes most, with this outlook.
pub fn Rival.best_move(self, moves: [Move], view: View, outlook: Outlook) -> Move {
  claim moves.has(result)

  stable = looks_of(view.stables[0])
  var forecast = Forecast(view)
  expected = forecast.expected_back(view, outlook)

  // What's worth hoping for depends on which horse is kept.
  var now = List.filled_by(view.herd.size, keep => {
    Appraiser(stable, expected, outlook.reach(view, keep))
  })

  var after_keeping = List.filled_by(view.herd.size, keep => {
    Appraiser(looks_of(view.stables[0] + [view.herd[keep]]), reach: outlook.reach(view, keep))
  })

  merits = moves.map(move => {
    handed_on = PassedHerd { horses: move.hand_on(view.herd) }
    now[move.keep].worth(view.herd[move.keep].look)
      + @patience * after_keeping[move.keep].best_worth(forecast.survivors(handed_on, outlook))
      - @spite * forecast.neighbor_gain(looks_of(handed_on.horses))
  })

  // Names are shuffled, so breaking ties by them doesn't send every rival after the same coat.
  ranks = List.filled_by(moves.size, at => (merits[at], view.herd[moves[at].keep].name[..]))
  moves[ranks.find_max_by(rank => rank) else panic("there is a move to choose")]
}
