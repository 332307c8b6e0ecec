import random
import ./deck
import ./moves { allowed_moves }

fn random_moves(game: Game, edit rng: random.Rng) -> [Move; seats] {
  var moves = [Move { keep: 0, dapple: none }; seats]
  for seat, painter in game.painters {
    moves[seat] = rng.choice(allowed_moves(painter.herd)) else panic("the round is over")
  }

  moves
}

fn names(horses: [Horse]) -> List<Text> { horses.map(horse => horse.name) }

test "no horse or dapple is lost, copied or moved in a whole game" (seed: Int) {
  cards = deck.shuffled(seed)
  var game = Game.new(cards), rng = random.new(seed), turns = 0
  var expected = Map.of(cards, horse => (horse.name, horse.look))
  while not game.is_over() {
    if game.is_round_over() { game.deal() }
    moves = random_moves(game, edit rng)
    for seat, move in moves {
      at = move.dapple else continue
      edit look = expected.get(game.painters[seat].herd[at].name) else panic("an unknown horse")
      look.dapples += 1
    }

    game.play(moves)
    turns += 1
    everywhere = game.deck + game.painters.flat_map(painter => painter.herd + painter.stable)
    expect everywhere.size == 80
    expect Map.of(everywhere, horse => (horse.name, horse.look)) == expected
    painted = game.painters.flat_map(painter => painter.painted)
    expect cards.all(card => {
      expected.get(card.name)?.dapples == card.look.dapples + painted.count(it => it == card.name)
    })

    expect game.painters.all(painter => painter.stable.size == turns)
  }

  expect turns == 20
}

test "herds go one way in the first round, and the other way in the second" {
  var game = Game.new(deck.shuffled(1)), rng = random.new(1)
  for receiver in [1, 3] {
    if game.is_round_over() { game.deal() }
    first_herd = names(game.painters[0].herd)
    game.play(random_moves(game, edit rng))
    expect names(game.painters[receiver].herd).all(name => first_herd.has(name))
    expect game.view(0).stables[1] == game.painters[receiver].stable
    while not game.is_round_over() { game.play(random_moves(game, edit rng)) }
  }
}

test "a herd comes back after four turns, less three horses" {
  var game = Game.new(deck.shuffled(1)), rng = random.new(1)
  for _ in 0..4 { game.play(random_moves(game, edit rng)) }
  view = game.view(each(0..seats))
  expect view.passed[0].size == 9 and view.herd.size == 6
  expect names(view.herd).all(name => names(view.passed[0]).has(name))
}
