// Understands a line that the player typed.
import ./horses { Horse }
import ./moves { Move }

pub type Command = advice | plans | rules | teams | memory | back | quit

pub table Mistake | message: Str {
  not_understood  | "Type a letter, or one of: advice, plans, rules, teams, memory, back, quit."
  no_such_horse   | "No horse in this herd has that letter."
  same_horse      | "The dapple has to go on a horse that you pass, and not on the one you keep."
  short_quit      | "To leave the game, type quit in full."
  not_confirmed   | "Press Enter to pass the herd, or type back."
}

// What the player has chosen this turn, and not yet played.
pub type Choice =
  | nothing
  | keeping(Size)  // Half a move, which still needs its dapple.
  | waiting(Move)  // A whole move, which still needs Enter.

pub spec fn Choice.is_allowed(self, herd: [Horse]) -> Bool {
  match self {
    :nothing => true
    :keeping(keep) => keep < herd.size
    :waiting(move) => move.is_allowed(herd)
  }
}

// The position of the horse that the player has chosen to keep.
pub fn Choice.kept(self) -> Size? {
  match self {
    :nothing => none
    :keeping(keep) => keep
    :waiting(move) => move.keep
  }
}

pub type Reply = play(Move) | choose(Choice) | command(Command) | mistake(Mistake)

// Horses are chosen by letter, since every number on the screen is dapples or points.
pub fn letter(at: Size) -> Char { Char(u8(Int('a') + at)) }

// The line has two words, which are the letters of this move.
pub spec fn gives_both_letters(line: [u8], move: Move) -> Bool {
  words = line.utf8_lossy().trim().lower_ascii().replace(",", " ").words().list()
  words.size == 2
    and words.all(word => word.size == 1)
    and Int(words[0][0]) == Int('a') + move.keep
    and move.dapple is some(at)
    and Int(words[1][0]) == Int('a') + at
}

pub fn parse(line: [u8], herd: [Horse], chosen: Choice) -> Reply {
  proved require chosen.is_allowed(herd)

  claim if result is :play(move) { move.is_allowed(herd) }
  claim if result is :choose(choice) { choice.is_allowed(herd) }

  // Nothing is saved, so it takes the whole word to end the game.
  claim (result == :command(:quit)) == (line.utf8_lossy().trim().lower_ascii() == "quit")

  // The coach can be asked at every question.
  spec asked = line.utf8_lossy().trim().lower_ascii()
  claim (result == :command(:advice)) == (asked == "advice")
  claim (result == :command(:plans)) == (asked == "plans")

  typed = line.utf8_lossy().trim().lower_ascii()
  if command_named(typed) is some(command) { return :command(command) }
  if typed == "q" { return :mistake(:short_quit) }  // It's the key next to a.

  // Letters have to stand apart, or a finger that hit two keys would make a whole move.
  spaced = typed.replace(",", " ")
  letters = spaced.words().list()
  are_letters = letters.all(word => word.size == 1 and word[0].is_letter())
  if chosen is :waiting(move) {
    if line.trim().is_empty() { return :play(move) }
    if not (are_letters and letters.size == 2) { return :mistake(:not_confirmed) }
  }

  if not (are_letters and 1 <= letters.size <= 2) { return :mistake(:not_understood) }
  first = position(letters[0][0], herd) else return :mistake(:no_such_horse)
  last = position(letters[letters.size - 1][0], herd) else return :mistake(:no_such_horse)
  move = if letters.size == 2 {
    Move { keep: first, dapple: last }
  } else if chosen is :keeping(keep) {
    Move { keep, dapple: last }
  } else if herd.size == 2 {
    Move { keep: first, dapple: 1 - first }  // The dapple has only one place to go.
  } else {
    return :choose(:keeping(first))
  }

  if move.dapple == move.keep { return :mistake(:same_horse) }

  // One letter may be a slip, such as b for back.
  if letters.size == 2 { :play(move) } else { :choose(:waiting(move)) }
}

fn command_named(word: Str) -> Command? {
  match word {
    "help" | "?" => :rules
    "t" => :teams
    "m" => :memory
    else => Command.from_name(word)
  }
}

fn position(typed: u8, herd: [Horse]) -> Size? {
  at = Int(typed) - Int('a')
  if 0 <= at < herd.size { at } else { none }
}
