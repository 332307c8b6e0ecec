// What one painter does with one herd.
import ./horses { Horse }

// Both are positions in the herd as it was received.
pub data Move { keep: Size, dapple: Size? }

// The dapple is compulsory, unless the horse that's kept is the only one.
pub fn Move.is_allowed(self, herd: [Horse]) -> Bool {
  if @keep >= herd.size { return false }
  if @dapple is some(at) { at < herd.size and at != @keep } else { herd.size == 1 }
}

pub fn allowed_moves(herd: [Horse]) -> List<Move> {
  claim result.all(move => move.is_allowed(herd))

  if herd.size == 1 { return [Move { keep: 0, dapple: none }] }
  var moves = List<Move>()
  for keep in 0..herd.size {
    for dapple in 0..herd.size {
      if dapple != keep { moves.push(Move { keep, dapple }) }
    }
  }

  moves
}

// The name of the horse that gets the dapple, if any does.
pub fn Move.painted_names(self, herd: [Horse]) -> List<Text> {
  if @dapple is some(at) { [herd[at].name] } else { [] }
}

pub spec fn total_dapples(horses: [Horse]) -> Int { horses.sum(horse => horse.look.dapples) }

// Every horse but the kept one is in `rest` as it was, except that the chosen one has one more
// dapple.
pub spec fn Move.leaves(self, herd: [Horse], rest: [Horse]) -> Bool {
  rest.size == herd.size - 1 and every at, after in rest {
    was_at = if at < @keep { at } else { at + 1 }
    before = herd[was_at]
    after.name == before.name
      and after.look.coat == before.look.coat
      and after.look.dapples == before.look.dapples + (if @dapple == was_at { 1 } else { 0 })
  }
}

// Returns the herd that the neighbor receives.
pub fn Move.hand_on(self, herd: [Horse]) -> List<Horse> {
  require @is_allowed(herd)

  claim @leaves(herd, result)

  // Nobody gets out of painting, or paints twice.
  claim if herd.size > 1 {
    total_dapples(result) + herd[@keep].look.dapples == total_dapples(herd) + 1
  }

  var rest = copy herd
  if @dapple is some(at) { rest[at].look = rest[at].look.dappled() }
  rest.remove(@keep)
  rest
}
