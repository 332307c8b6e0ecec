// Writes down an unfinished game, as the options that take it up again, and reads them back.
import ./moves { Move }
import ./replies { letter }

const max_moves = 17  // One more would end the game.

pub table Malformed | message: LogLine {
  not_letters       | "--moves takes only letters"
  odd_length        | "--moves has an odd length, and each move is two letters"
  too_many          | "--moves takes at most 17 pairs of letters"
}

// Two letters for each move: the horse that's kept, and the horse that's dappled.
fn letters_of(moves: [Move]) -> Text {
  var letters = ""
  for move in moves {
    letters.push_char(letter(move.keep))
    letters.push_char(letter(move.dapple else panic("the last horse is never asked about")))
  }

  letters
}

// Whether each move is allowed depends on its turn, so that's left to the session.
pub fn moves_of(letters: [u8]) -> List<Move> {
  if not letters.all(typed => typed.is_letter()) { fail Malformed.not_letters }
  if letters.size % 2 != 0 { fail Malformed.odd_length }
  if letters.size > 2 * max_moves { fail Malformed.too_many }
  List.filled_by(letters.size / 2, at => {
    Move { keep: position(letters[2 * at]), dapple: position(letters[2 * at + 1]) }
  })
}

fn position(typed: u8) -> Size { Int(typed.lower_ascii()) - Int('a') }

pub fn instructions(seed: Int, moves: [Move]) -> Text {
  "To go on from here, start it with these options:\n  --seed {seed} --moves {letters_of(moves)}"
}
