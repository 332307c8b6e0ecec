import ./deck
import ./helpers { look, looks }
import ./scoring { points_added }

fn effect(stable: Str, horse: Str) -> Text {
  change_in_points(
    points_added(looks(stable), look(horse)),
    points_added(looks(stable), look(horse).dappled()),
  )
}

test effect {
  "bay 2", "bay 1"        => "improves to +4"
  "bay 2", "bay 2"        => "spoils +4 to +0"
  "bay 2, bay 3", "bay 2" => "+4 either way"
  "bay 2", "gray 2"       => "-"
}

test "the player is told where a herd goes, and whether it comes back" {
  var game = Game.new(deck.shuffled(1))
  for _ in 0..5 { game.play([Move { keep: 0, dapple: 1 }; seats]) }
  expect ask_keep(game).contains("This herd goes to Mabel, and 1 of it will come back to you.")
  expect ask_dapple(game, :usual, 0).contains("if it comes back")

  game.play([Move { keep: 0, dapple: 1 }; seats])
  expect ask_keep(game).contains("This herd goes to Mabel, and won't come back.")
  expect not ask_dapple(game, :usual, 0).contains("if it comes back")
}

test "with two horses left, the neighbor's points count the dapple that has to be painted" {
  var cards = deck.shuffled(1)
  for at in 0..40 {
    cards[at] = Horse { name: "Horse{at}", look: look("gold 2") }
  }

  var game = Game.new(cards)
  for _ in 0..8 { game.play([Move { keep: 0, dapple: 1 }; seats]) }

  // Mabel would get the gold 3 as a plain gold 4, and the gold 2 as a perfect gold 3.
  rows = ask_keep(game).lines().map(line => line.words().list().join(" "))
  expect rows[1] == "a Horse8 gold 3 *** +6 +2 gained 1 dapple"
  expect rows[2] == "b Horse9 gold 2 ** +2 +6 as you left it"
}
