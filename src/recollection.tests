import ./deck
import ./game { herd_size }
import ./helpers { look }
import ./moves { Move }

// Everyone keeps the first horse and dapples the second. The player starts with ten of bay 0.
fn game_after(turns: Int) -> Game {
  var cards = deck.shuffled(1)
  for at in 0..herd_size { cards[at] = Horse { name: "Horse{at}", look: look("bay 0") } }

  var game = Game.new(cards)
  for _ in 0..turns { game.play([Move { keep: 0, dapple: 1 }; seats]) }
  game
}

test "a herd is recalled without the horses kept since, and without the rivals' dapples" {
  expect herds_on_the_way(game_after(3)).starts_with("""
    With Wren, and back in 1 turn. As you left them:
      Horse3  bay 0
      Horse4  bay 0
      Horse5  bay 0
      Horse6  bay 0
      Horse7  bay 0
      Horse8  bay 0
      Horse9  bay 0

    With Otto, and back in 2 turns.
    """)
}

test "a herd that's too small to come back isn't recalled" {
  expect herds_on_the_way(game_after(each(0, 9)))
    == "No herd that you've passed is on its way back."
  expect herds_on_the_way(game_after(7)).count("With ") == 2
}

test "a horse that comes back shows what happened to it" {
  view = game_after(4).view(player)
  expect change_since_passed(view.herd[0], view) == "gained 1 dapple"
  expect change_since_passed(view.herd[1], view) == "as you left it"
  early = game_after(3).view(player)
  expect change_since_passed(early.herd[0], early) == ""
}
