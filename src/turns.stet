// Plays the turns between one of the player's choices and the next, and returns their news.
part turns_lemmas

import ./game { Game, Painter, Seat, herd_size, seats, was_painted, was_played }
import ./gentle { gentle_move }
import ./moves { Move }
import ./news { between_rounds, last_horses, turn_news }
import ./scoring { score }
import ./seating { player, rival_at }
import ./styles { Style }

// Plays the move, and goes on until the player has another choice to make.
pub fn play_out(edit game: Game, style: Style, move: Move) -> Text {
  require game.painters[player].herd.size >= 2

  claim game.is_over() or game.painters[player].herd.size >= 2
  claim was_played_out(move, player, old game, game)
  claim every seat in 0..seats {
    if rival_at(seat) is some(rival) {
      was_played_out(rival.move_in(style, (old game).view(seat)), seat, old game, game)
    }
  }

  claim every seat in 0..seats {
    if style is :gentle and seat != player {
      kept_the_best((old game).painters[seat], game.painters[seat])
    }
  } by {
    gentle_rival_keeps_the_best(seat, old game, game)
  }

  news = play_turn(edit game, style, move)
  if game.painters[player].herd.size > 1 { news } else { news + end_round(edit game, style) }
}

// Everyone keeps its last horse, and then any next round is dealt.
fn end_round(edit game: Game, style: Style) -> Text {
  require game.painters[player].herd.size == 1

  claim game.is_over() or game.painters[player].herd.size == herd_size
  claim every seat, painter in (old game).painters {
    game.painters[seat].stable == painter.stable + [painter.herd[0]]
      and game.painters[seat].painted == painter.painted
  }

  var news = last_horses + play_turn(edit game, style, Move { keep: 0, dapple: none })
  if game.is_over() { return news }

  news += between_rounds(game)
  game.deal()
  news
}

// The rivals choose before anything changes, so none of them sees the player's move first.
fn play_turn(edit game: Game, style: Style, move: Move) -> Text {
  claim was_played(move, player, old game, game)
  claim every seat in 0..seats {
    if rival_at(seat) is some(rival) {
      was_played(rival.move_in(style, (old game).view(seat)), seat, old game, game)
    }
  }

  var moves = [move; seats]
  for seat in 0..seats {
    if rival_at(seat) is some(rival) { moves[seat] = rival.move_in(style, game.view(seat)) }
  }

  news = turn_news(game, moves)
  game.play(moves)  // allow(slow-guard): the check covers just four moves.
  news
}
