// One sitting at the table. It takes the player's lines, and returns the text to print.
import ./coach { advice }
import ./game { Game, Painter, Seat, herd_size, seats, was_painted, was_played }
import ./gentle { gentle_move }
import ./horses { Horse, looks_of }
import ./moves { Move }
import ./plans { plans_table }
import ./questions { ask_dapple, ask_keep, ask_to_confirm, turn_heading }
import ./recollection { herds_on_the_way }
import ./replies { Choice }
import ./scoring { points_added, score }
import ./seating { neighbor_name, painter_name, player, rival_at }
import ./standings { dapples_table, team_sheets, verdict }
import ./styles { Style }

const rules_file: [u8] = embed "rules.txt"

fn rules() -> Text { rules_file.utf8_lossy().trim_end() }

pub const farewell = "You put down your brush. The game is left unfinished."

pub type Session {
  pub readonly game: Game,
  pub readonly style: Style,
  pub readonly played: List<Move> = [],  // The player's moves since the deal.
  pub readonly chosen: Choice = :nothing,
  has_quit: Bool = false,
}
  // Until the game is over, the player has a choice to make.
  claim @game.is_over() or @game.painters[player].herd.size >= 2

  // What's been chosen is in the herd that the player holds now.
  claim @chosen.is_allowed(@game.painters[player].herd)

  // The table, with everyone's memory, follows from the cards, the style and the listed moves.
  claim replayed(@game.printed, @style, @played) == @game

  // Each listed move has two letters, and there's one for each turn but the last of a round.
  claim every move in @played { move.has_two_letters() }
  claim @played.size
    == @game.painters[player].stable.size - @game.painters[player].stable.size / herd_size

  // It's the same game, against the same rivals, from the deal to the final scores.
  claim every method {
    @game.printed == (old @game).printed and @style == old @style
  }

// The game that these moves lead to. It's none if one of them isn't allowed on its turn.
spec fn replayed(deck: [Horse], style: Style, moves: [Move]) -> Game? {
  if deck.size != 80 { return none }
  last = moves.last() else return Game.new(deck)
  after_move(try replayed(deck, style, moves[..moves.size - 1]), style, last)
}

// Only claims call this, since they can't call a function that edits its argument.
fn after_move(take game: Game, style: Style, move: Move) -> Game? {
  if not move.is_allowed(game.painters[player].herd) { return none }
  _ = play_out(edit game, style, move)
  game
}

proof fn refusal_stands(deck: [Horse], style: Style, moves: [Move], count: Int) {
  require 0 <= count <= moves.size, replayed(deck, style, moves[..count]) is none

  claim replayed(deck, style, moves) is none

  if count < moves.size { refusal_stands(deck, style, moves[..moves.size - 1], count) }
}

pub fn Session.new(deck: [Horse], style: Style = :usual) -> Session {
  claim result.game.printed == deck, result.game.painters.all(painter => painter.painted.is_empty())
  claim result.style == style, result.chosen is :nothing, not result.is_finished()

  Session { game: Game.new(deck), style }
}

pub data NotAllowed { move_number: Size }  // Counts from 1.

// Deals the game, and plays these moves silently.
pub fn Session.resumed(deck: [Horse], style: Style, moves: [Move]) -> Session {
  claim if succeeds {
    result.game.printed == deck and result.played == moves and result.chosen is :nothing
  }

  claim if succeeds { result.style == style }
  claim fails == (replayed(deck, style, moves) is none)

  var session = Session(deck, style)
  for at, move in moves {
    if not move.is_allowed(session.game.painters[player].herd) {
      proof refusal_stands(deck, style, moves, at + 1)
      fail NotAllowed { move_number: at + 1 }
    }

    _ = session.play(move)
  }

  session
}

pub fn Session.is_finished(self) -> Bool {
  // Nobody is sent away with turns still to play, unless they asked to leave.
  claim result == (@has_quit or @game.painters[player].stable.size == 20)

  @has_quit or @game.is_over()
}

pub fn Session.opening(self) -> Text { "{rules()}\n{turn_heading(@game)}\n{@question()}" }

fn Session.question(self) -> Text {
  match @chosen {
    :nothing => ask_keep(@game)
    :keeping(keep) => ask_dapple(@game, @style, keep)
    :waiting(move) => ask_to_confirm(@game, move)
  }
}

// The painter made this move, and no other choice. A herd of two leaves the neighbor one horse,
// which it keeps without being asked.
pub spec fn was_played_out(move: Move, seat: Seat, before: Game, after: Game) -> Bool {
  painter = before.painters[seat]
  if painter.herd.size > 2 { return was_played(move, seat, before, after) }
  stable = after.painters[seat].stable
  neighbors_stable = after.painters[before.seat_after(seat, 1)].stable
  move.is_allowed(painter.herd)
    and stable.last() is some(last)
    and stable == painter.stable + [painter.herd[move.keep]] + [last]
    and neighbors_stable.last() is some(handed_on)
    and move.leaves(painter.herd, [handed_on])
    and was_painted(move, painter, after.painters[seat])
}

// No horse that the painter held would have added more to its score than the one that it kept next.
spec fn kept_the_best(before: Painter, after: Painter) -> Bool {
  opaque

  kept = after.stable.get(before.stable.size) else return false
  every other in before.herd {
    score(before.stable + [other]) <= score(before.stable + [kept])
  }
}

proof fn gentle_rival_keeps_the_best(seat: Seat, before: Game, after: Game) {
  require not before.painters[seat].herd.is_empty()
  require was_played_out(gentle_move(before.view(seat)), seat, before, after)

  claim kept_the_best(before.painters[seat], after.painters[seat])
}

pub fn Session.answer(edit self, line: [u8]) -> Text {
  spec reply = replies.parse(line, (old @game).painters[player].herd, old @chosen)

  // The move that's read is the one that's played, and nothing else changes the game.
  claim if reply is :play(move) {
    was_played_out(move, player, old @game, @game)
  } else {
    @game == old @game
  }

  // Each move that's played is listed, and nothing else is.
  claim @played == if reply is :play(move) { old @played + [move] } else { old @played }

  // A slip never costs a turn.
  claim if reply is :play(move) {
    replies.gives_both_letters(line, move)
      or (line.trim().is_empty() and old @chosen == :waiting(move))
  }

  // Enter does play the move that's waiting, and no move begins to wait without being shown.
  claim if old @chosen is :waiting(move) and line.is_empty() { reply == :play(move) }
  claim if @chosen is :waiting(move) and @chosen != old @chosen {
    result == "\n{ask_to_confirm(@game, move)}"
  }

  // Each rival plays what it chooses from its own view, with nothing added and nothing left out.
  claim every seat in 0..seats {
    if reply is :play(_) and rival_at(seat) is some(rival) {
      was_played_out(rival.move_in(@style, (old @game).view(seat)), seat, old @game, @game)
    }
  }

  // A gentle rival never keeps a horse when another in its herd would add more to its score.
  claim every seat in 0..seats {
    if reply is :play(_) and @style is :gentle and seat != player {
      kept_the_best((old @game).painters[seat], @game.painters[seat])
    }
  }

  // A slip neither loses what's been chosen nor ends the game.
  claim match reply {
    :choose(choice) => @chosen == choice
    :play(_) | :command(:back) => @chosen is :nothing
    else => @chosen == old @chosen
  }

  // Asking the coach changes nothing, and it's told only what the player knows.
  claim if reply is :command(:advice | :plans) { self == old self }
  claim if reply is :command(:advice) {
    text = advice(@game.view(player), @style, neighbor_name(@game), @chosen.kept())
    result == "\n{text}\n\n{@question()}"
  }

  claim if reply is :command(:plans) {
    result == "\n{plans_table(@game.view(player), @style)}\n\n{@question()}"
  }

  claim @has_quit == (old @has_quit or reply == :command(:quit))

  match replies.parse(line, @game.painters[player].herd, @chosen) {
    :play(move) => @play(move)
    :choose(choice) => {
      @chosen = choice
      "\n{@question()}"
    }
    :command(:back) => {
      @chosen = :nothing
      "\n{@question()}"
    }
    :command(:advice) => {
      text = advice(@game.view(player), @style, neighbor_name(@game), @chosen.kept())
      "\n{text}\n\n{@question()}"
    }
    :command(:plans) => "\n{plans_table(@game.view(player), @style)}\n\n{@question()}"
    :command(:rules) => "\n{rules()}\n\n{@question()}"
    :command(:teams) => "\n{team_sheets(@game)}\n\n{@question()}"
    :command(:memory) => "\n{herds_on_the_way(@game)}\n\n{@question()}"
    :command(:quit) => {
      @has_quit = true
      farewell
    }
    :mistake(mistake) => mistake.advice
  }
}

fn Session.play(edit self, move: Move) -> Text {
  @chosen = :nothing
  @played.push(move)
  news = play_out(edit @game, @style, move)
  if @game.is_over() {
    return "{news}\n=== Final scores ===\n\n{team_sheets(@game)}\n\n"
      + "{dapples_table(@game)}\n\n{verdict(@game)}"
  }

  "{news}{turn_heading(@game)}\n{@question()}"
}

// Plays the move, and goes on until the player has another choice to make.
fn play_out(edit game: Game, style: Style, move: Move) -> Text {
  require game.painters[player].herd.size >= 2

  claim game.is_over() or game.painters[player].herd.size >= 2
  claim was_played_out(move, player, old game, game)
  claim every seat in 0..seats {
    if rival_at(seat) is some(rival) {
      was_played_out(rival.move_in(style, (old game).view(seat)), seat, old game, game)
    }
  }

  claim every seat in 0..seats {
    if style is :gentle and seat != player {
      kept_the_best((old game).painters[seat], game.painters[seat])
    }
  } by {
    gentle_rival_keeps_the_best(seat, old game, game)
  }

  news = "\n{play_turn(edit game, style, move)}\n"
  if game.painters[player].herd.size > 1 { news } else { news + end_round(edit game, style) }
}

// Everyone keeps its last horse, and then any next round is dealt.
fn end_round(edit game: Game, style: Style) -> Text {
  require game.painters[player].herd.size == 1

  claim game.is_over() or game.painters[player].herd.size == herd_size
  claim every seat, painter in (old game).painters {
    game.painters[seat].stable == painter.stable + [painter.herd[0]]
      and game.painters[seat].painted == painter.painted
  }

  last_turn = play_turn(edit game, style, Move { keep: 0, dapple: none })
  var text = "\nEach herd is down to its last horse.\n{last_turn}\n"
  if game.is_over() { return text }

  text += "\n=== After round {game.round} ===\n\n{team_sheets(game)}\n"
  text += "\nFresh herds are dealt, and they go around the other way.\n"
  game.deal()
  text
}

// The rivals choose before anything changes, so none of them sees the player's move first.
fn play_turn(edit game: Game, style: Style, move: Move) -> Text {
  claim was_played(move, player, old game, game)
  claim every seat in 0..seats {
    if rival_at(seat) is some(rival) {
      was_played(rival.move_in(style, (old game).view(seat)), seat, old game, game)
    }
  }

  var moves = [move; seats]
  for seat in 0..seats {
    if rival_at(seat) is some(rival) { moves[seat] = rival.move_in(style, game.view(seat)) }
  }

  news = List.filled_by(seats, seat => describe(game, seat, moves[seat]))
  game.play(moves)  // allow(slow-guard): the check covers just four moves.
  news.join("\n")
}

// Everyone sees which horse was kept, but only its painter knows where a dapple went.
fn describe(game: Game, seat: Seat, move: Move) -> Text {
  painter = game.painters[seat]
  kept = painter.herd[move.keep]
  points = points_added(looks_of(painter.stable), kept.look)
  what = "{kept.name} ({kept.look.label()}){if points > 0 { " for +{points}" } else { "" }}"
  remark = if game.painters[player].painted.has(kept.name) { " It wears your dapple." } else { "" }
  if seat != player { return "{painter_name(seat)} keeps {what}.{remark}" }
  at = move.dapple else return "You keep {what}.{remark}"
  painted = painter.herd[at]
  painting = "You dapple {painted.name} (now {painted.look.dappled().label()})."
  "You keep {what}.{remark}\n{painting}"
}
