// Which horses come back to the painter who passed them, and with how many dapples. All of it is
// worked out from what that painter has seen, so it can't peek.
part returning_lemmas

import ./game { View, seats }
import ./gentle { dapples_gently }
import ./horses { Horse, Look }
import ./moves { Move }
import ./styles { Style }

// How many of a herd are left once so many painters have each kept a horse.
pub fn horses_left(herd: [Horse], picks: Size) -> Int { herd.size - picks }

// By default the herd is in hand, so all four painters have yet to pick from it.
pub fn comes_back(herd: [Horse], picks_left: Size = seats) -> Bool {
  horses_left(herd, picks_left) > 0
}

// A horse that's left alone by these picks was last in a herd of two, where it has to take the
// dapple.
pub fn is_dapple_forced(herd: [Horse], picks: Size) -> Bool { horses_left(herd, picks) == 1 }

// A herd on its way back to the painter who passed it. By default, it's just been passed.
pub data PassedHerd {
  horses: List<Horse>,  // Those that nobody has kept since, as they were left.
  picks_left: Size = seats - 1,
  was_first_shielded: Bool = false,  // The second painter kept a horse from in front of the first.
}

// The herds that a painter has passed and that will come back, latest first.
pub fn returning_herds(view: View) -> List<PassedHerd> {
  var herds = List<PassedHerd>()
  for passes in 1..seats {
    if returning_herd(view, passes) is some(herd) { herds.push(herd) }
  }

  herds
}

// What's left of the herd that a painter passed so many turns ago, unless it won't come back.
fn returning_herd(view: View, passes: Size) -> PassedHerd? {
  herd = try view.passed.get(view.passed.size - passes)
  if not comes_back(herd, picks_left: seats - 1) { return none }

  // Stables are face up, so a painter can cross off each remembered horse that turns up in one.
  horses = herd.filter(horse => not view.stables.any(stable => is_in(stable, horse)))
  in_front = herd[..herd.find_where(horse => horses.has(horse)) else herd.size]
  PassedHerd {
    horses,
    picks_left: seats - passes,
    was_first_shielded: in_front.any(horse => is_in(view.stables[2], horse)),
  }
}

fn is_in(stable: [Horse], horse: Horse) -> Bool { stable.any(kept => kept.name == horse.name) }

// How the rest of the herd in hand, and the horses of the returning herds, could come back.
pub fn could_come_back(view: View, style: Style, keep: Size) -> List<Look> {
  var herds = returning_herds(view)
  if comes_back(view.herd) {
    herds.push(PassedHerd { horses: view.herd[..keep] + view.herd[keep + 1..] })
  }

  herds.flat_map(herd => List.filled_by(herd.horses.size, at => as_returned(herd, at, style).look))
}

// The horse at this position as it could come back. The hints, the ! marks and the coach all go by
// this.
pub fn as_returned(herd: PassedHerd, at: Size, style: Style) -> Horse {
  spec horses = herd.horses
  claim result.name == horses[at].name, result.look.coat == horses[at].look.coat
  claim if style is :usual or at > 0 { result == after_passes(horses, at, herd.picks_left) }

  // Whatever three gentle rivals keep, the first horse can't come back in any other state.
  claim every moves: [Move] {
    if style is :gentle
        and at == 0
        and not herd.was_first_shielded
        and moves.size == seats - 1
        and every move in moves { dapples_gently(move) }
        and dapples_gained(horses, 0, moves) is some(count) {
      result.look.dapples == horses[0].look.dapples + count
    }
  }

  if style is :usual or at > 0 { return after_passes(herd.horses, at, herd.picks_left) }

  // Each gentle rival keeps or dapples the first horse. If the second kept one from in front of
  // this horse, then the first rival's dapple didn't reach it.
  horse = herd.horses[0]
  dapples = horse.look.dapples + if herd.was_first_shielded { 2 } else { 3 }
  Horse { ..horse, look: Look { ..horse.look, dapples } }
}

// The horse at this position after so many passes, with no dapple that could be avoided.
pub fn after_passes(herd: [Horse], at: Size, passes: Size) -> Horse {
  require at < herd.size, 1 <= passes < herd.size

  spec added = result.look.dapples - herd[at].look.dapples
  claim result.name == herd[at].name, result.look.coat == herd[at].look.coat

  // The player is never told the worth of a horse that can't arrive.
  claim any moves: [Move] {
    moves.size == passes and dapples_gained(herd, at, moves) == added
  }

  // Nor does a hint count a dapple that the painters needn't add.
  claim every moves: [Move] {
    if moves.size == passes and dapples_gained(herd, at, moves) is some(count) { count >= added }
  }

  prove dapples_gained(herd, at, sparing_moves(herd, at, passes)) is not none
  prove every moves: [Move] {
    if moves.size == herd.size - 1 and dapples_gained(herd, at, moves) is some(count) { count >= 1 }
  } by {
    last_horse_is_dappled(herd, at, moves)
  }

  horse = herd[at]
  if is_dapple_forced(herd, passes) { Horse { ..horse, look: horse.look.dappled() } } else { horse }
}
