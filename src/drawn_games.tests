// Plays whole games through a session, with the player's moves drawn at random.
import random
import ./deck
import ./moves { Move, allowed_moves }
import ./seating { player }
import ./session { Session }
import ./styles { Style }

// What the player types for the horse at this position.
pub fn key(at: Int) -> Text { "abcdefghij"[at..at + 1] }

pub fn both_keys(move: Move) -> Text { "{key(move.keep)} {key(move.target())}" }

// Deals this seed's game, and draws each of its 18 moves for `type_move` to play.
pub fn play_drawn_game(seed: Int, style: Style, type_move: fn(edit Session, Move)) -> Session {
  var session = Session(deck.shuffled(seed), style), rng = random.new(seed)
  for _ in 0..18 {
    expect not session.is_finished()
    herd = session.game.painters[player].herd
    move = rng.choice(allowed_moves(herd)) else panic("the player has a herd")
    type_move(edit session, move)
  }

  expect session.is_finished()
  session
}
