// Dapple and Pass, played a line at a time against three computer painters.
import cli
import io
import sockets
import tasks
import ./deck
import ./resuming
import ./session { NotAllowed, Session }
import ./styles { Style }

// Dapple and Pass: draft horses into teams, against three computer painters.
data Options {
  seed: Int?,    // deal the same cards as the game that showed this number
  moves: Text?,  // go on from these moves, as listed when you left
  gentle: Bool,  // play against simple rivals, which are easier to beat
} where moves is none or seed is not none, "--moves needs --seed"

Options is cli.Cli { seed as "--seed N", moves as "--moves LETTERS" }

type Input =
  | line(List<u8>)
  | blanks_without_enter(List<u8>)  // Such as a space and then Ctrl-D.
  | ended
  | interrupted

fn read_input(edit reader: io.Reader) -> Input {
  start = reader.position()
  typed = reader.read_line() catch io.Error { reason: :canceled, .. } { none }

  // Ctrl-C cancels this task. Lines that are ready to read would otherwise keep it going.
  if not tasks.yield_now() { return :interrupted }

  line = typed else return :ended
  is_cut_short = reader.position() == start + line.size
  if is_cut_short and line.trim().is_empty() { :blanks_without_enter(line) } else { :line(line) }
}

fn play(seed: Int, take session: Session) {
  var reader = io.stdin()
  remark = if session.style is :gentle { ", gentle rivals" } else { "" }
  Console.print("DAPPLE AND PASS (seed {seed}{remark})\n\n{session.opening()}")
  while not session.is_finished() {
    match read_input(edit reader) {
      :blanks_without_enter(_) if session.chosen is :waiting(_) => {}  // Only Enter plays the move.
      :line(line) | :blanks_without_enter(line) => Console.print(session.answer(line))
      :ended => Console.print(session.quit())
      :interrupted => Console.print("\n{session.quit()}")
    }
  }

  if not session.game.is_over() and not session.played.is_empty() {
    Console.print(resuming.instructions(seed, session.style, session.played))
  }
}

fn main() -> u8 {
  options = cli.read<Options>("dapple") catch e { return cli.report(e) }
  seed = options.seed else Random.below(1_000_000)
  style: Style = if options.gentle { :gentle } else { :usual }
  cards = deck.shuffled(seed)
  session = Session.resumed(cards, style, resuming.moves_of(options.moves else "")) catch e {
    message: LogLine = match e {
      resuming.Malformed(problem) => problem.message
      NotAllowed(move) => "move {move.move_number} of --moves isn't allowed on its turn"
    }

    return cli.report(cli.invalid("dapple", message))
  }

  // There's no time limit on leaving, since a slow reader mustn't cost the player the options.
  (_, received) = sockets.until_signal([:int], forever, () => play(seed, session)) catch e {
    return io.report(2, "dapple: {e}")
  }

  if received is some(signal) { Signals.exit_with_signal(signal) }
  0
}
