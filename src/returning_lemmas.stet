// Which dapples can be avoided as a herd goes around.
part of returning

// The dapples that the horse at this position gains, as one painter after another makes these
// moves. It's none if one of them isn't allowed, or keeps the horse.
spec fn dapples_gained(herd: [Horse], at: Int, moves: [Move]) -> Int? {
  claim if result is some(count) { count >= 0 }

  move = moves.first() else return 0
  if not move.is_allowed(herd) or move.keep == at { return none }
  later = try dapples_gained(
    herd.without(move.keep),
    if at < move.keep { at } else { at - 1 },
    moves[1..],
  )
  if move.dapple == at { later + 1 } else { later }
}

// Each painter keeps another horse, and dapples a third for as long as there is one.
spec fn sparing_moves(herd: [Horse], at: Int, passes: Int) -> [Move] {
  require 0 <= at < herd.size <= Size.max_items(), 0 <= passes < herd.size

  claim result.size == passes
  claim dapples_gained(herd, at, result)
    == if passes > 0 and herd.size - passes == 1 { 1 } else { 0 }

  if passes == 0 { return [] }
  keep = if at == 0 { 1 } else { 0 }
  dapple = if herd.size == 2 { 1 - keep } else if at == 2 { 1 } else { 2 }
  [Move { keep, dapple }] + sparing_moves(herd.without(keep), max(at - 1, 0), passes - 1)
}

// Whatever the painters do, the horse that's left last gains a dapple.
proof fn last_horse_is_dappled(herd: [Horse], at: Int, moves: [Move]) {
  require 0 <= at < herd.size, 2 <= herd.size <= Size.max_items(), moves.size == herd.size - 1

  claim if dapples_gained(herd, at, moves) is some(count) { count >= 1 }

  move = moves[0]
  if herd.size > 2 and move.is_allowed(herd) and move.keep != at {
    last_horse_is_dappled(herd.without(move.keep), move.new_position(at), moves[1..])
  }
}
