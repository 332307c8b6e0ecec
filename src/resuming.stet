// Writes down an unfinished game, as the options that take it up again.
import ./moves { Move }
import ./replies { letter }

// Two letters for each move: the horse that's kept, and the horse that's dappled.
fn letters_of(moves: [Move]) -> Text {
  var letters = ""
  for move in moves {
    letters.push_char(letter(move.keep))
    letters.push_char(letter(move.dapple else panic("the last horse is never asked about")))
  }

  letters
}

pub fn instructions(seed: Int, moves: [Move]) -> Text {
  "To go on from here, start it with these options:\n  --seed {seed} --moves {letters_of(moves)}"
}
