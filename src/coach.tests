import random
import ./deck
import ./helpers { named }
import ./referee { Referee }

test "while no horse can come back alone, the coach plays just as Otto would" {
  set_time_limit(120s)
  seed = each(1..=4)
  var referee = Referee(deck.shuffled(seed)), rng = random.new(seed)
  while rng.choice(allowed_moves(referee.herds[0])) is some(move) {
    view = referee.view(0)
    advised = advised_move(view, :usual, none)
    if view.herd.size > 5 { expect advised == Rival.otto.choose(view) }
    expect advised_move(view, :usual, advised.keep) == advised
    referee.play(move)
  }
}

// The player has three bay 5s, and the others would all rather have a rare horse.
fn view_of(herd: Str) -> View {
  View { herd: named(herd), passed: [], stables: [named("bay 5, bay 5, bay 5", "Own"), [], [], []] }
}

test "from a herd of five, the coach leaves a horse for its forced dapple to perfect" {
  view = view_of("gold 3, gold 3, gold 3, gold 3, bay 4")
  expect Rival.otto.choose(view).dapple == 4
  expect advised_move(view, :usual, none).dapple != 4
}

test "the coach starts the team that a remembered horse would finish with its forced dapple" {
  remembered = named("gold 3, gold 3, pearl 1, gray 7", "Passed")
  view = View { ..view_of("gray 7, gray 8"), passed: [remembered] }
  expect Rival.otto.choose(view).keep == 0
  expect advised_move(view, :usual, none).keep == 1
}

test "once a horse is chosen, the coach finds the best dapple to go with it" {
  var view = view_of("black 0, gray 1, bay 5, chestnut 3")
  view.stables[1] = named("gray 1, gray 1", "Next")
  keep = each(0, 2, 3)
  expect advised_move(view, :usual, keep) == Move { keep, dapple: 1 }
}
