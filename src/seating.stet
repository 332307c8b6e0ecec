// Who sits where.
import ./game { Game, Seat }
import ./rivals { Rival }

// The player has the first seat, and the rivals have the rest in the order of their table.
pub const player: Seat = 0

pub fn rival_at(seat: Seat) -> Rival? {
  // What's claimed of the rivals says nothing of a seat without one, which plays the player's move.
  claim (result is none) == (seat == player)

  Rival.all.get(seat - 1)
}

pub fn painter_name(seat: Seat) -> Text { rival_at(seat)?.title else "You" }

pub fn neighbor_name(game: Game) -> Text { painter_name(game.seat_after(player, 1)) }
