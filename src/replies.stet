// Understands a line that the player typed.
import ./horses { Horse }
import ./moves { Move }

pub type Command = rules | teams | memory | back | quit

pub table Mistake | advice: Str {
  not_understood  | "Type a horse's letter, or one of: rules, teams, memory, back, quit."
  no_such_horse   | "No horse in this herd has that letter."
  same_horse      | "The dapple has to go on a horse that you pass, and not on the one you keep."
  short_quit      | "To leave the game, type quit in full."
}

pub type Reply =
  | play(Move)
  | keep(Size)  // Half a move, which still needs its dapple.
  | command(Command)
  | mistake(Mistake)

// Horses are chosen by letter, since every number on the screen is dapples or points.
pub fn letter(at: Size) -> Char { Char(u8(Int('a') + at)) }

// The line has two words, which are the letters of this move.
pub spec fn gives_both_letters(line: [u8], move: Move) -> Bool {
  words = line.utf8_lossy().trim().lower_ascii().replace(",", " ").words().list()
  words.size == 2
    and words.all(word => word.size == 1)
    and Int(words[0][0]) == Int('a') + move.keep
    and move.dapple is some(at)
    and Int(words[1][0]) == Int('a') + at
}

// `keeping` is the horse that the player has already chosen this turn, if any.
pub fn parse(line: [u8], herd: [Horse], keeping: Size?) -> Reply {
  proved require if keeping is some(keep) { keep < herd.size }

  claim if result is :play(move) { move.is_allowed(herd) }
  claim if result is :keep(at) { at < herd.size }

  // Nothing is saved, so it takes the whole word to end the game.
  claim (result == :command(:quit)) == (line.utf8_lossy().trim().lower_ascii() == "quit")

  typed = line.utf8_lossy().trim().lower_ascii()
  if command_named(typed) is some(command) { return :command(command) }
  if typed == "q" { return :mistake(:short_quit) }  // It's the key next to a.

  // Letters have to stand apart, or a finger that hit two keys would make a whole move.
  spaced = typed.replace(",", " ")
  letters = spaced.words().list()
  if not (1 <= letters.size <= 2 and letters.all(word => word.size == 1 and word[0].is_letter())) {
    return :mistake(:not_understood)
  }

  first = position(letters[0][0], herd) else return :mistake(:no_such_horse)
  last = position(letters[letters.size - 1][0], herd) else return :mistake(:no_such_horse)
  if letters.size == 2 { return whole_move(first, last) }
  if keeping is some(keep) { return whole_move(keep, last) }

  // With two horses, the dapple has only one place to go.
  if herd.size == 2 { whole_move(first, 1 - first) } else { :keep(first) }
}

fn command_named(word: Str) -> Command? {
  match word {
    "help" | "?" => :rules
    "t" => :teams
    "m" => :memory
    else => Command.from_name(word)
  }
}

fn position(typed: u8, herd: [Horse]) -> Size? {
  at = Int(typed) - Int('a')
  if 0 <= at < herd.size { at } else { none }
}

fn whole_move(keep: Size, dapple: Size) -> Reply {
  if keep == dapple { :mistake(:same_horse) } else { :play(Move { keep, dapple }) }
}
