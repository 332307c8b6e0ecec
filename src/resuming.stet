// Writes down an unfinished game, as the options that take it up again, and reads them back.
import ./layout { fits_screen }
import ./moves { Move }
import ./replies { letter }
import ./session { Session }
import ./styles { Style }

const max_moves = 17  // One more would end the game.

pub table Malformed | message: LogLine {
  not_letters       | "--moves takes only letters"
  odd_length        | "--moves has an odd length, and each move is two letters"
  too_many          | "--moves takes at most 17 pairs of letters"
}

spec fn names_horse(typed: u8, at: Int) -> Bool {
  0 <= at < 26 and (Int(typed) == Int('a') + at or Int(typed) == Int('A') + at)
}

// There are two letters for each move: the horse that's kept, and the horse that's dappled.
spec fn lists(letters: [u8], moves: [Move]) -> Bool {
  letters.size == 2 * moves.size and every at, move in moves {
    names_horse(letters[2 * at], move.keep)
      and move.dapple is some(dapple)
      and names_horse(letters[2 * at + 1], dapple)
  }
}

fn letters_of(moves: [Move]) -> Text {
  claim if every move in moves { move.has_two_letters() } { lists(result.bytes, moves) }

  var letters = ""
  for move in moves {
    letters.push_char(letter(move.keep))
    letters.push_char(letter(move.target()))
  }

  letters
}

// Whether each move is allowed depends on its turn, so that's left to the session.
pub fn moves_of(letters: [u8]) -> List<Move> {
  claim if succeeds { lists(letters, result) }
  claim succeeds
    == (letters.all(typed => typed.is_letter()) and letters.size % 2 == 0 and letters.size <= 34)

  if not letters.all(typed => typed.is_letter()) { fail Malformed.not_letters }
  if letters.size % 2 != 0 { fail Malformed.odd_length }
  if letters.size > 2 * max_moves { fail Malformed.too_many }
  List.filled_by(letters.size / 2, at => {
    Move { keep: position(letters[2 * at]), dapple: position(letters[2 * at + 1]) }
  })
}

fn position(typed: u8) -> Size { Int(typed.lower_ascii()) - Int('a') }

pub fn instructions(seed: Int, style: Style, moves: [Move]) -> Text {
  gentle = if style is :gentle { " --gentle" } else { "" }
  options = "--seed {seed}{gentle} --moves {letters_of(moves)}"

  // The longest options lose their indent, since half of a broken line would be another game.
  indent = if fits_screen("  {options}") { "  " } else { "" }
  "To go on from here, start it with these options:\n{indent}{options}"
}

// The letters of any unfinished game are accepted, and lead to the very table that was left. This
// is only here to be proved.
pub fn resumes_exactly(left: Session) -> Bool {
  require not left.game.is_over()

  claim succeeds and result

  again = Session.resumed(left.game.printed, left.style, moves_of(letters_of(left.played)))
  again.game == left.game
    and again.style == left.style
    and again.played == left.played
    and not again.is_finished()
}
