// Whose stables the hints are for.
part of hints

// From the player's view, the hints are for its own herd and stable, and for the stable of the
// painter that a turn hands that herd to.
pub proof fn view_has_the_right_stables(game: Game) {
  spec view = game.view(player)
  claim view.herd == game.painters[player].herd, view.stables[0] == game.painters[player].stable
  claim view.stables[1] == game.painters[game.seat_after(player, 1)].stable
}
