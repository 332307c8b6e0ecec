// Which game a list of moves leads to.
part of session

// The game that these moves lead to. It's none if one of them isn't allowed on its turn.
spec fn replayed(deck: [Horse], style: Style, moves: [Move]) -> Game? {
  if deck.size != 80 { return none }
  last = moves.last() else return Game.new(deck)
  after_move(try replayed(deck, style, moves[..moves.size - 1]), style, last)
}

// Only claims call this, since they can't call a function that edits its argument.
fn after_move(take game: Game, style: Style, move: Move) -> Game? {
  if not move.is_allowed(game.painters[player].herd) { return none }
  _ = play_out(edit game, style, move)
  game
}

proof fn refusal_stands(deck: [Horse], style: Style, moves: [Move], count: Int) {
  require 0 <= count <= moves.size, replayed(deck, style, moves[..count]) is none

  claim replayed(deck, style, moves) is none

  if count < moves.size { refusal_stands(deck, style, moves[..moves.size - 1], count) }
}
