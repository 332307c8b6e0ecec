// One sitting at the table. It takes the player's lines, and returns the text to print.
import ./game { Game, Seat, seats, was_played }
import ./horses { Horse, looks_of }
import ./moves { Move }
import ./questions { ask_dapple, ask_keep, turn_heading }
import ./recollection { herds_on_the_way }
import ./replies
import ./scoring { points_added }
import ./standings { painter_name, player, rival_at, score, team_sheets, verdict }

const rules_file: [u8] = embed "rules.txt"

fn rules() -> Text { rules_file.utf8_lossy().trim_end() }

pub const farewell = "You put down your brush. The game is left unfinished."

pub type Session {
  pub readonly game: Game,
  keeping: Size? = none,  // The horse that the player has chosen, while the dapple is undecided.
  dappled: Set<Text> = Set(),  // The names of the horses that the player has painted.
  has_quit: Bool = false,
}

pub fn Session.new(deck: [Horse]) -> Session { Session { game: Game.new(deck) } }

pub fn Session.is_finished(self) -> Bool { @has_quit or @game.is_over() }

pub fn Session.opening(self) -> Text { "{rules()}\n{turn_heading(@game)}\n{@question()}" }

fn Session.question(self) -> Text {
  if @keeping is some(keep) { ask_dapple(@game, keep) } else { ask_keep(@game) }
}

pub fn Session.answer(edit self, line: [u8]) -> Text {
  // Only a whole, allowed move changes the game.
  claim replies.parse(line, (old @game).painters[player].herd, old @keeping) is :play(_)
    or @game == old @game

  match replies.parse(line, @game.painters[player].herd, @keeping) {
    :play(move) => @play(move)
    :keep(at) => {
      @keeping = at
      "\n{@question()}"
    }
    :command(:back) => {
      @keeping = none
      "\n{@question()}"
    }
    :command(:rules) => "\n{rules()}\n\n{@question()}"
    :command(:teams) => "\n{team_sheets(@game)}\n\n{@question()}"
    :command(:memory) => "\n{herds_on_the_way(@game)}\n\n{@question()}"
    :command(:quit) => {
      @has_quit = true
      farewell
    }
    :mistake(mistake) => mistake.advice
  }
}

// Plays the move, and goes on until the player has another choice to make.
fn Session.play(edit self, move: Move) -> Text {
  @keeping = none
  var text = "\n{@play_turn(move)}\n"
  if @game.painters[player].herd.size == 1 {
    text += "\nEach herd is down to its last horse.\n{@play_turn(Move { keep: 0, dapple: none })}\n"
  }

  if @game.is_over() {
    scores = @game.painters.map(painter => score(painter.stable))
    return "{text}\n=== Final scores ===\n\n{team_sheets(@game)}\n\n{verdict(scores)}"
  }

  if @game.is_round_over() {
    text += "\n=== After round {@game.round} ===\n\n{team_sheets(@game)}\n"
    text += "\nFresh herds are dealt, and they go around the other way.\n"
    @game.deal()
  }

  "{text}{turn_heading(@game)}\n{@question()}"
}

// The rivals choose before anything changes, so none of them sees the player's move first.
fn Session.play_turn(edit self, move: Move) -> Text {
  claim was_played(move, player, old @game, @game)

  // Each rival plays what it chooses from its own view, with nothing added and nothing left out.
  claim every seat in 0..seats {
    if rival_at(seat) is some(rival) {
      was_played(rival.choose((old @game).view(seat)), seat, old @game, @game)
    }
  }

  var moves = [move; seats]
  for seat in 0..seats {
    if rival_at(seat) is some(rival) { moves[seat] = rival.choose(@game.view(seat)) }
  }

  news = List.filled_by(seats, seat => @describe(seat, moves[seat]))
  if move.dapple is some(at) { @dappled.add(@game.painters[player].herd[at].name) }
  @game.play(moves)  // allow(slow-guard): the check covers just four moves.
  news.join("\n")
}

// Everyone sees which horse was kept, but only its painter knows where a dapple went.
fn Session.describe(self, seat: Seat, move: Move) -> Text {
  painter = @game.painters[seat]
  kept = painter.herd[move.keep]
  points = points_added(looks_of(painter.stable), kept.look)
  what = "{kept.name} ({kept.look.label()}){if points > 0 { " for +{points}" } else { "" }}"
  remark = if @dappled.has(kept.name) { " It wears your dapple." } else { "" }
  if seat != player { return "{painter_name(seat)} keeps {what}.{remark}" }
  at = move.dapple else return "You keep {what}.{remark}"
  dappled = painter.herd[at]
  painting = "You dapple {dappled.name} (now {dappled.look.dappled().label()})."
  "You keep {what}.{remark}\n{painting}"
}
