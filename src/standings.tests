import ./deck
import ./helpers { looks, named }
import ./moves { Move }

// The verdict on a table where each painter has kept one of these horses.
fn verdict_on(kept: Str) -> Text {
  var cards = deck.shuffled(1)
  for at in 0..40 { cards[at].look = looks(kept)[at / 10] }
  var game = Game.new(cards)
  game.play([Move { keep: 0, dapple: 1 }; seats])
  verdict(game)
}

test verdict_on {
  "gold 3, gold 1, bay 0, bay 0"   => "You win with 6!"
  "gold 1, gold 1, gold 3, bay 0"  => "Otto wins with 6."
  "gold 3, gold 1, bay 0, pearl 1" => "You and Wren share the win with 6."
  "bay 0, gold 1, gold 1, gold 1"  => "Mabel, Otto and Wren share the win with 2."
  "bay 0, bay 0, bay 0, bay 0"     => "You, Mabel, Otto and Wren share the win with 0."
}

test "a team sheet shows every horse once" {
  stable = named("gray 4, bay 1, gold 3, bay 3, bay 2, bay 2, pearl 0")
  expect team_sheet(2, stable) == """
    Otto: 15 points
       7  parade        bay 1, bay 2, bay 3
       6  perfect rare  gold 3
       2  rare          pearl 0
       0  no team       bay 2, gray 4
    """
}

// Keeps the first of the horses that the test put in the deck, and dapples one that it didn't.
fn keep_planted(herd: [Horse]) -> Move {
  keep = herd.find_min_by(horse => (not horse.name.starts_with("Horse"), horse.name[..]))
  dapple = herd.find_where(horse => not horse.name.starts_with("Horse"))
  Move { keep: keep else panic("the herd is empty"), dapple }
}

test "the grid shows each stable by coat" {
  var cards = deck.shuffled(1)
  for at, horse in named("bay 2, bay 2, gold 3, gray 1, black 1, black 0, pearl 0, gray 1") {
    cards[at / 2 * 10 + at % 2] = horse
  }

  var game = Game.new(cards)
  for _ in 0..2 {
    moves = game.painters.map(painter => keep_planted(painter.herd))
    game.play([moves[0], moves[1], moves[2], moves[3]])
  }

  expect stables_grid(game) == """
      stables   You  Mabel  Otto  Wren
      bay       2    2      -     -
      black     -    -      1     0
      chestnut  -    -      -     -
      gray      1    -      1     -
      pearl     -    -      -     0
      gold      -    3      -     -
      points    0    6      0     2
    """
}

test "a long list of spare horses wraps" {
  expect team_sheet(0, named("bay 0, bay 2, bay 4, bay 6, gray 1, gray 3")) == """
    You: 0 points
       0  no team       bay 0, bay 2, bay 4, bay 6, gray 1,
                        gray 3
    """
}

test "spare horses with ten dapples or more fit in 80 columns" {
  stable = named("chestnut 0, chestnut 2, chestnut 4, chestnut 10, chestnut 12, gray 1")
  expect team_sheet(0, stable) == """
    You: 0 points
       0  no team       chestnut 0, chestnut 2, chestnut 4, chestnut 10,
                        chestnut 12, gray 1
    """
}
