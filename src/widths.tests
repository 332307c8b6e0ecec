// No line of the game is wider than 80 columns.
import random
import ./coach { advice }
import ./deck
import ./drawn_games { both_keys, key, play_drawn_game }
import ./game { Game, seats }
import ./helpers { lines_too_wide, model_grid }
import ./horses { Coat, Horse, Look }
import ./moves { Move }
import ./questions { ask_dapple, ask_keep, ask_to_confirm, turn_heading }
import ./recollection { herds_on_the_way }
import ./resuming
import ./seating { player }
import ./session { Session }
import ./standings { stables_grid, team_sheets }
import ./styles { Style }

// A card is printed with up to 3 dapples, and the last horse of a herd can have gained 9 more.
const most_dapples = 12

// Returns a deck with only a few coats, so that each stable has long runs of them.
fn lopsided_deck(edit rng: random.Rng) -> List<Horse> {
  coats = List.filled_by(1 + rng.below(4), _ => Coat.all[rng.below(Coat.all.size)])
  fewest_dapples = rng.below(most_dapples + 1)
  var cards = deck.shuffled(1)
  for edit card in cards {
    card.look = Look {
      coat: coats[rng.below(coats.size)],
      dapples: fewest_dapples + rng.below(most_dapples + 1 - fewest_dapples),
    }
  }

  cards
}

// Everyone keeps its first horse, and dapples its last.
fn play_turn(edit game: Game) {
  last = game.painters[player].herd.size - 1
  game.play([Move { keep: 0, dapple: if last > 0 { last } else { none } }; seats])
  if game.is_round_over() and not game.is_over() { game.deal() }
}

test "any stables fit, in the grid and in the team sheets" (seed: u32) {
  set_time_limit(120s)
  var rng = random.new(seed)
  var game = Game.new(lopsided_deck(edit rng))
  for _ in 0..=rng.below(20) { play_turn(edit game) }
  expect lines_too_wide(turn_heading(game)) == []
  expect lines_too_wide(team_sheets(game)) == []
  expect stables_grid(game) == model_grid(game.painters.map(painter => painter.stable))
}

test "the questions fit with the longest name and coat, and the most dapples" {
  longest =
    deck.shuffled(1).map(horse => horse.name).max_by(name => name.size) else panic("no cards")
  look = Look { coat: :chestnut, dapples: 3 }
  style = each(Style.all)
  var game = Game.new(List.filled(80, Horse { name: longest, look }))
  while game.painters[player].herd.size >= 2 {
    last = game.painters[player].herd.size - 1
    for screen in [
      ask_keep(game),
      ask_dapple(game, style, 0),
      ask_to_confirm(game, Move { keep: 0, dapple: last }),
      ask_to_confirm(game, Move { keep: last, dapple: 0 }),
      herds_on_the_way(game),
      advice(game.view(player), style, "Mabel", 0),
    ] {
      expect lines_too_wide(screen) == []
    }

    play_turn(edit game)
  }

  expect game.painters[player].herd[0].look.dapples == most_dapples
}

fn expect_whole_game_to_fit(seed: u32, style: Style) {
  expect lines_too_wide(Session(deck.shuffled(seed), style).opening()) == []
  _ = play_drawn_game(seed, style, (edit session, move) => {
    for command in ["teams", "memory", "advice", "plans"] {
      expect lines_too_wide(session.answer(command)) == []
    }

    for line in ["", "z", "q", "a a", key(move.keep), key(move.target()), "z", both_keys(move)] {
      expect lines_too_wide(session.answer(line)) == []
    }
  })
}

test "every answer of a whole game fits" (seed: u32) {
  set_time_limit(120s)
  expect_whole_game_to_fit(seed, :usual)
}

test "every answer of a whole game against gentle rivals fits" (seed: u32) {
  set_time_limit(120s)
  expect_whole_game_to_fit(seed, :gentle)
}

test "the options fit with the longest seed and the most moves" {
  moves = List.filled(17, Move { keep: 0, dapple: 1 })
  expect lines_too_wide(resuming.instructions(Int.min_value(), each(Style.all), moves)) == []
}

fn grid_after(seed: Int, moves: Size) -> Text {
  var session = Session(deck.shuffled(seed))
  for _ in 0..moves { _ = session.answer("a b") }
  stables_grid(session.game)
}

test "a grid that fits keeps its long cells" {
  expect grid_after(0, 14) == """
      stables   You                    Mabel        Otto           Wren
      bay       0 0 1 1 1 2 3 3 5 5 6  2 2 4 4      -              1
      black     2 5                    1 1 1 1      0 0 0 2 2 2 3  1 6
      chestnut  0                      0 0 3 3 3 4  0 1 2          1 1
      gray      1                      -            3 3            1 1 1 2 2 2 3 3 3
      pearl     -                      -            0 0            1
      gold      -                      3            2              -
      points    21                     42           35             38
    """
}

test "in a grid that doesn't fit, a long run goes on below" {
  expect grid_after(3, 17) == """
      stables   You              Mabel            Otto             Wren
      bay       0 0 1 2 2 3 3 3  2                -                3
                3 3 3 3 4 5 5
      black     3                1 2 3            1 1 1 2 2 2 2 3  -
                                                  3 3 4
      chestnut  2 3              3                2 2 3 3          0 0 0 0 1 2 3 3
                                                                   3 4
      gray      -                0 0 0 1 1 1 1 2  -                0 0 1 2 3
                                 3 3 3 4
      pearl     -                1                1                0 0
      gold      -                -                2 3              -
      points    39               48               55               47
    """
}
