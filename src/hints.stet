// The numbers that are shown beside each horse in the player's herd.
part hints_lemmas

import ./game { Game, View, seats }
import ./gentle { dapples_gently }
import ./horses { Horse, Look, looks_of }
import ./moves { Move }
import ./recollection { PassedHerd }
import ./rivals { Style }
import ./scoring { points_added }
import ./standings { player, score }

// The points that one horse would add to each stable.
pub data Hint { for_player: Int, for_neighbor: Int }

// This is private so that a screen can't ask about a horse that could never reach the stable.
fn worth(stable: [Horse], horse: Horse) -> Int {
  claim if stable.size < Size.max_items() { result == score(stable + [horse]) - score(stable) }

  points_added(looks_of(stable), horse.look)
}

// The hint for the horse at this position of the player's herd, before any has been chosen.
pub fn keep_hint(view: View, at: Size) -> Hint {
  claim result.for_player == worth(view.stables[0], view.herd[at])
  claim result.for_neighbor == worth(view.stables[1], after_passes(view.herd, at, 1))

  Hint {
    for_player: worth(view.stables[0], view.herd[at]),
    for_neighbor: worth(view.stables[1], after_passes(view.herd, at, 1)),
  }
}

// What the horse at this position would add to the neighbor's stable, if the player made this move.
pub fn points_if_passed(view: View, move: Move, at: Size) -> Int {
  claim any horse: Horse {
    move.hands_on(view.herd, at, horse) and result == worth(view.stables[1], horse)
  }

  worth(view.stables[1], move.hand_on(view.herd)[move.new_position(at)])
}

// What it would add to the player's own stable, beside the horse that's kept, if it came back.
pub fn points_if_back(view: View, style: Style, move: Move, at: Size) -> Int {
  claim result == worth(
    view.stables[0] + [view.herd[move.keep]],
    as_returned(PassedHerd { horses: move.hand_on(view.herd) }, move.new_position(at), style),
  )

  horse = as_returned(PassedHerd { horses: move.hand_on(view.herd) }, move.new_position(at), style)
  worth(view.stables[0] + [view.herd[move.keep]], horse)
}

// The dapples that the horse at this position gains, as one painter after another makes these
// moves. It's none if one of them isn't allowed, or keeps the horse.
spec fn dapples_gained(herd: [Horse], at: Int, moves: [Move]) -> Int? {
  claim if result is some(count) { count >= 0 }

  move = moves.first() else return 0
  if not move.is_allowed(herd) or move.keep == at { return none }
  later = try dapples_gained(
    herd.without(move.keep),
    if at < move.keep { at } else { at - 1 },
    moves[1..],
  )
  if move.dapple == at { later + 1 } else { later }
}

// The horse at this position as it could come back. The hints, the ! marks and the coach all go by
// this.
pub fn as_returned(herd: PassedHerd, at: Size, style: Style) -> Horse {
  spec horses = herd.horses
  claim result.name == horses[at].name, result.look.coat == horses[at].look.coat
  claim if style is :usual or at > 0 { result == after_passes(horses, at, herd.picks_left) }

  // Whatever three gentle rivals keep, the first horse can't come back in any other state.
  claim every moves: [Move] {
    if style is :gentle
        and at == 0
        and not herd.was_first_shielded
        and moves.size == seats - 1
        and every move in moves { dapples_gently(move) }
        and dapples_gained(horses, 0, moves) is some(count) {
      result.look.dapples == horses[0].look.dapples + count
    }
  }

  if style is :usual or at > 0 { return after_passes(herd.horses, at, herd.picks_left) }

  // Each gentle rival keeps or dapples the first horse. If the second kept one from in front of
  // this horse, then the first rival's dapple didn't reach it.
  horse = herd.horses[0]
  dapples = horse.look.dapples + if herd.was_first_shielded { 2 } else { 3 }
  Horse { ..horse, look: Look { ..horse.look, dapples } }
}

// The horse at this position after so many passes, with no dapple that could be avoided.
fn after_passes(herd: [Horse], at: Size, passes: Size) -> Horse {
  require at < herd.size, 1 <= passes < herd.size

  spec added = result.look.dapples - herd[at].look.dapples
  claim result.name == herd[at].name, result.look.coat == herd[at].look.coat

  // The player is never told the worth of a horse that can't arrive.
  claim any moves: [Move] {
    moves.size == passes and dapples_gained(herd, at, moves) == added
  }

  // Nor does a hint count a dapple that the painters needn't add.
  claim every moves: [Move] {
    if moves.size == passes and dapples_gained(herd, at, moves) is some(count) { count >= added }
  }

  prove dapples_gained(herd, at, sparing_moves(herd, at, passes)) is not none
  prove every moves: [Move] {
    if moves.size == herd.size - 1 and dapples_gained(herd, at, moves) is some(count) { count >= 1 }
  } by {
    last_horse_is_dappled(herd, at, moves)
  }

  // A horse that arrives alone was last in a herd of two, where it had to take the dapple.
  horse = herd[at]
  if herd.size - passes == 1 { Horse { ..horse, look: horse.look.dappled() } } else { horse }
}
