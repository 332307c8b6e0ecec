import random
import ./deck
import ./game { Game }
import ./helpers { looks, several, view_of }
import ./horses { Horse }
import ./moves { Move, allowed_moves }

test "from turn 4 of round 2, a horse is in reach only if one that comes back could become it" {
  (kept, style, expected) = each(
    (3, Style.usual, "bay 0, bay 1, bay 3, bay 4, black 0, pearl 1, pearl 2, pearl 9"),
    (12, Style.gentle, "bay 0, bay 1, bay 3, bay 4, black 0, pearl 1, pearl 2, pearl 9"),
    (13, Style.usual, "bay 1, bay 3, bay 4, pearl 2, pearl 9"),
    (13, Style.gentle, "bay 4, pearl 2, pearl 9"),
  )
  passed = "bay 1, gray 0, gray 0, gray 0, pearl 2"
  reach = Reach(view_of("black 0", own: several(kept, "gray 0"), passed: passed), style, 0)
  asked = looks("bay 0, bay 1, bay 3, bay 4, black 0, pearl 1, pearl 2, pearl 9, gold 0")
  expect asked.filter(it => reach.has(it)) == looks(expected)
}

// Any move at all, except that a gentle rival dapples the first horse that it doesn't keep.
fn any_move(herd: [Horse], is_gentle: Bool, edit rng: random.Rng) -> Move {
  move = rng.choice(allowed_moves(herd)) else panic("the herd isn't empty")
  if not is_gentle or herd.size == 1 { return move }
  Move { ..move, dapple: if move.keep == 0 { 1 } else { 0 } }
}

test "no horse that's out of reach ever comes to the player" (seed: u32, style: Style) {
  var game = Game.new(deck.shuffled(seed)), rng = random.new(seed), earlier = List<Reach>()
  while not game.is_over() {
    if game.is_round_over() { game.deal() }
    view = game.view(0)
    for horse in view.herd { expect earlier.all(reach => reach.has(horse.look)) }

    var moves = [any_move(view.herd, false, edit rng); seats]
    for seat in 1..seats {
      moves[seat] = any_move(game.painters[seat].herd, style is :gentle, edit rng)
    }

    earlier.push(Reach(view, style, moves[0].keep))
    game.play(moves)
  }
}
