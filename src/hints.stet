// The numbers that are shown beside each horse in the player's herd.
part hints_lemmas

import ./game { Game, View }
import ./horses { Horse, looks_of }
import ./moves { Move }
import ./returning { PassedHerd, after_passes, as_returned }
import ./scoring { points_added, score }
import ./seating { player }
import ./styles { Style }

// The points that one horse would add to each stable.
pub data Hint { for_player: Int, for_neighbor: Int }

// This is private so that a screen can't ask about a horse that could never reach the stable.
fn worth(stable: [Horse], horse: Horse) -> Int {
  claim if stable.size < Size.max_items() { result == score(stable + [horse]) - score(stable) }

  points_added(looks_of(stable), horse.look)
}

// The hint for the horse at this position of the player's herd, before any has been chosen.
pub fn keep_hint(view: View, at: Size) -> Hint {
  claim result.for_player == worth(view.stables[0], view.herd[at])
  claim result.for_neighbor == worth(view.stables[1], after_passes(view.herd, at, 1))

  Hint {
    for_player: worth(view.stables[0], view.herd[at]),
    for_neighbor: worth(view.stables[1], after_passes(view.herd, at, 1)),
  }
}

// What the horse at this position would add to the neighbor's stable, if the player made this move.
pub fn points_if_passed(view: View, move: Move, at: Size) -> Int {
  claim any horse: Horse {
    move.hands_on(view.herd, at, horse) and result == worth(view.stables[1], horse)
  }

  worth(view.stables[1], move.hand_on(view.herd)[move.new_position(at)])
}

// What it would add to the player's own stable, beside the horse that's kept, if it came back.
pub fn points_if_back(view: View, style: Style, move: Move, at: Size) -> Int {
  claim result == worth(
    view.stables[0] + [view.herd[move.keep]],
    as_returned(PassedHerd { horses: move.hand_on(view.herd) }, move.new_position(at), style),
  )

  horse = as_returned(PassedHerd { horses: move.hand_on(view.herd) }, move.new_position(at), style)
  worth(view.stables[0] + [view.herd[move.keep]], horse)
}
