// How every rival plays against a beginner.
import ./game { View }
import ./horses { looks_of }
import ./moves { Move }
import ./scoring { points_added }

// Takes the most points now, and dapples the first of the other horses.
pub fn gentle_move(view: View) -> Move uses nothing {
  require not view.herd.is_empty()

  stable = looks_of(view.stables[0])
  keep = view.herd.find_max_by(horse => points_added(stable, horse.look)) else panic("no herd")
  if view.herd.size == 1 { return Move { keep, dapple: none } }
  Move { keep, dapple: if keep == 0 { 1 } else { 0 } }
}
