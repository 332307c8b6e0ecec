// What one painter does with one herd.
import ./horses { Coat, Horse, copies_of, dapples_on }

// Both are positions in the herd as it was received.
pub data Move { keep: Size, dapple: Size? }

// The dapple is compulsory, unless the horse that's kept is the only one.
pub fn Move.is_allowed(self, herd: [Horse]) -> Bool {
  if @keep >= herd.size { return false }
  if @dapple is some(at) { at < herd.size and at != @keep } else { herd.size == 1 }
}

// The position of the horse that gets the dapple. The player's move always has one, since only the
// last horse of a herd is kept without painting.
pub fn Move.target(self) -> Size { @dapple else panic("the last horse is never asked about") }

// Both of its horses can be named by a letter.
pub spec fn Move.has_two_letters(self) -> Bool { @keep < 26 and @dapple is some(at) and at < 26 }

pub fn allowed_moves(herd: [Horse]) -> List<Move> {
  claim every move: Move { result.has(move) == move.is_allowed(herd) }

  if herd.size == 1 { return [Move { keep: 0, dapple: none }] }
  var moves = List<Move>()
  for keep in 0..herd.size {
    for dapple in 0..herd.size {
      invariant every move: Move {
        moves.has(move)
          == (move.is_allowed(herd)
            and (move.keep < keep
              or (move.keep == keep and move.dapple is some(at) and at < dapple)))
      }

      if dapple != keep { moves.push(Move { keep, dapple }) }
    }
  }

  moves
}

// The name of the horse that gets the dapple, if any does.
pub fn Move.painted_names(self, herd: [Horse]) -> List<Text> {
  if @dapple is some(at) { [herd[at].name] } else { [] }
}

pub spec fn total_dapples(horses: [Horse]) -> Int { horses.sum(horse => horse.look.dapples) }

// The horse at this position isn't kept, and goes to the neighbor as `after`: as it was, or with
// one more dapple if it's the chosen one.
pub spec fn Move.hands_on(self, herd: [Horse], at: Int, after: Horse) -> Bool {
  before = herd[at]
  at != @keep
    and after.name == before.name
    and after.look.coat == before.look.coat
    and after.look.dapples == before.look.dapples + (if @dapple == at { 1 } else { 0 })
}

// Every horse but the kept one is handed on in `rest`, in the same order.
pub spec fn Move.leaves(self, herd: [Horse], rest: [Horse]) -> Bool {
  rest.size == herd.size - 1 and every at, after in rest {
    @hands_on(herd, if at < @keep { at } else { at + 1 }, after)
  }
}

// Where the horse at this position is in the herd that's handed on.
pub fn Move.new_position(self, at: Size) -> Size {
  require at != @keep

  claim every herd: [Horse], rest: [Horse] {
    if @keep < herd.size and at < herd.size and @leaves(herd, rest) {
      @hands_on(herd, at, rest[result])
    }
  }

  if at < @keep { at } else { at - 1 }
}

// Returns the herd that the neighbor receives.
pub fn Move.hand_on(self, herd: [Horse]) -> List<Horse> {
  require @is_allowed(herd)

  claim @leaves(herd, result)

  // Nobody gets out of painting, or paints twice.
  claim if herd.size > 1 {
    total_dapples(result) + herd[@keep].look.dapples == total_dapples(herd) + 1
  }

  // The kept horse and the rest make up the herd, and only the painted one's dapples change.
  claim every name: Text, coat: Coat {
    copies_of(name, coat, result) + copies_of(name, coat, [herd[@keep]])
      == copies_of(name, coat, herd)
  }

  claim every name: Text {
    dapples_on(name, result) + dapples_on(name, [herd[@keep]])
      == dapples_on(name, herd) + @painted_names(herd).count_of(name)
  }

  var rest = copy herd
  if @dapple is some(at) { rest[at].look = rest[at].look.dappled() }
  rest.remove(@keep)
  rest
}
