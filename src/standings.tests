import ./deck
import ./helpers { named }
import ./moves { Move }

test verdict {
  [40, 39, 12, 0]  => "You win with 40!"
  [40, 39, 41, 0]  => "Otto wins with 41."
  [40, 39, 12, 40] => "You and Wren share the win with 40."
  [1, 40, 40, 40]  => "Mabel, Otto and Wren share the win with 40."
}

test "a team sheet shows every horse once" {
  stable = named("gray 4, bay 1, gold 3, bay 3, bay 2, bay 2, pearl 0")
  expect team_sheet(2, stable) == """
    Otto: 15 points
       7  parade        bay 1, bay 2, bay 3
       6  perfect rare  gold 3
       2  rare          pearl 0
       0  no team       bay 2, gray 4
    """
}

test "the grid shows each stable by coat" {
  var cards = deck.shuffled(1)
  for at, horse in named("bay 2, bay 2, gold 3, gray 1, black 1, black 0, pearl 0, gray 1") {
    cards[at / 2 * 10 + at % 2] = horse
  }

  var game = Game.new(cards)
  for _ in 0..2 { game.play([Move { keep: 0, dapple: 2 }; seats]) }
  expect stables_grid(game) == """
      stables   You  Mabel  Otto  Wren
      bay       2    2      -     -
      black     -    -      1     0
      chestnut  -    -      -     -
      gray      1    -      1     -
      pearl     -    -      -     0
      gold      -    3      -     -
      points    0    6      0     2
    """
}
