// How every rival plays against a beginner.
import ./game { View }
import ./horses { looks_of }
import ./moves { Move }
import ./scoring { points_added, score }

// Any dapple passes over only the horse that's kept.
pub spec fn dapples_gently(move: Move) -> Bool {
  dapple = move.dapple else return true
  every at in 0..dapple { at == move.keep }
}

// Takes the most points now, and dapples the first of the other horses.
pub fn gentle_move(view: View) -> Move uses nothing {
  require not view.herd.is_empty()

  spec own = view.stables[0]
  claim result.is_allowed(view.herd)
  claim every other in view.herd {
    score(own + [other]) <= score(own + [view.herd[result.keep]])
  }

  // Ties go to the first horse.
  claim every at in 0..result.keep {
    score(own + [view.herd[at]]) < score(own + [view.herd[result.keep]])
  }

  claim dapples_gently(result)

  stable = looks_of(view.stables[0])
  keep = view.herd.find_max_by(horse => points_added(stable, horse.look)) else panic("no herd")
  if view.herd.size == 1 { return Move { keep, dapple: none } }
  Move { keep, dapple: if keep == 0 { 1 } else { 0 } }
}
