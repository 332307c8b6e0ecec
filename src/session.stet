// One sitting at the table. It takes the player's lines, and returns the text to print.
part session_lemmas

import ./coach { advice }
import ./game { Game, herd_size, seats }
import ./horses { Horse }
import ./moves { Move }
import ./news { final_scores }
import ./plans { plans_table }
import ./questions { ask_dapple, ask_keep, ask_to_confirm, turn_heading }
import ./recollection { herds_on_the_way }
import ./replies { Choice }
import ./seating { neighbor_name, player, rival_at }
import ./standings { team_sheets }
import ./styles { Style }
import ./turns { kept_the_best, play_out, was_played_out }

const rules_file: [u8] = embed "rules.txt"

fn rules() -> Text { rules_file.utf8_lossy().trim_end() }

pub const farewell = "You put down your brush. The game is left unfinished."

pub type Session {
  pub readonly game: Game,
  pub readonly style: Style,
  pub readonly played: List<Move> = [],  // The player's moves since the deal.
  pub readonly chosen: Choice = :nothing,
  has_quit: Bool = false,
}
  // Until the game is over, the player has a choice to make.
  claim @game.is_over() or @game.painters[player].herd.size >= 2

  // What's been chosen is in the herd that the player holds now.
  claim @chosen.is_allowed(@game.painters[player].herd)

  // The table, with everyone's memory, follows from the cards, the style and the listed moves.
  claim replayed(@game.printed, @style, @played) == @game

  // Each listed move has two letters, and there's one for each turn but the last of a round.
  claim every move in @played { move.has_two_letters() }
  claim @played.size
    == @game.painters[player].stable.size - @game.painters[player].stable.size / herd_size

  // It's the same game, against the same rivals, from the deal to the final scores.
  claim every method {
    @game.printed == (old @game).printed and @style == old @style
  }

pub fn Session.new(deck: [Horse], style: Style = :usual) -> Session {
  claim result.game.printed == deck, result.game.painters.all(painter => painter.painted.is_empty())
  claim result.style == style, result.chosen is :nothing, not result.is_finished()

  Session { game: Game.new(deck), style }
}

pub data NotAllowed { move_number: Size }  // Counts from 1.

// Deals the game, and plays these moves silently.
pub fn Session.resumed(deck: [Horse], style: Style, moves: [Move]) -> Session {
  claim if succeeds {
    result.game.printed == deck and result.played == moves and result.chosen is :nothing
  }

  claim if succeeds { result.style == style }
  claim fails == (replayed(deck, style, moves) is none)

  var session = Session(deck, style)
  for at, move in moves {
    if not move.is_allowed(session.game.painters[player].herd) {
      proof refusal_stands(deck, style, moves, at + 1)
      fail NotAllowed { move_number: at + 1 }
    }

    _ = session.play(move)
  }

  session
}

pub fn Session.is_finished(self) -> Bool {
  // Nobody is sent away with turns still to play, unless they asked to leave.
  claim result == (@has_quit or @game.painters[player].stable.size == 20)

  @has_quit or @game.is_over()
}

pub fn Session.opening(self) -> Text { "{rules()}\n{turn_heading(@game)}\n{@question()}" }

fn Session.question(self) -> Text {
  match @chosen {
    :nothing => ask_keep(@game)
    :keeping(keep) => ask_dapple(@game, @style, keep)
    :waiting(move) => ask_to_confirm(@game, move)
  }
}

pub fn Session.answer(edit self, line: [u8]) -> Text {
  spec reply = replies.parse(line, (old @game).painters[player].herd, old @chosen)

  // The move that's read is the one that's played, and nothing else changes the game.
  claim if reply is :play(move) {
    was_played_out(move, player, old @game, @game)
  } else {
    @game == old @game
  }

  // Each move that's played is listed, and nothing else is.
  claim @played == if reply is :play(move) { old @played + [move] } else { old @played }

  // A slip never costs a turn.
  claim if reply is :play(move) {
    replies.gives_both_letters(line, move)
      or (line.trim().is_empty() and old @chosen == :waiting(move))
  }

  // Enter does play the move that's waiting, and no move begins to wait without being shown.
  claim if old @chosen is :waiting(move) and line.is_empty() { reply == :play(move) }
  claim if @chosen is :waiting(move) and @chosen != old @chosen {
    result == "\n{ask_to_confirm(@game, move)}"
  }

  // Each rival plays what it chooses from its own view, with nothing added and nothing left out.
  claim every seat in 0..seats {
    if reply is :play(_) and rival_at(seat) is some(rival) {
      was_played_out(rival.move_in(@style, (old @game).view(seat)), seat, old @game, @game)
    }
  }

  // A gentle rival never keeps a horse when another in its herd would add more to its score.
  claim every seat in 0..seats {
    if reply is :play(_) and @style is :gentle and seat != player {
      kept_the_best((old @game).painters[seat], @game.painters[seat])
    }
  }

  // A slip neither loses what's been chosen nor ends the game.
  claim match reply {
    :choose(choice) => @chosen == choice
    :play(_) | :command(:back) => @chosen is :nothing
    else => @chosen == old @chosen
  }

  // Asking the coach changes nothing, and it's told only what the player knows.
  claim if reply is :command(:advice | :plans) { self == old self }
  claim if reply is :command(:advice) {
    text = advice(@game.view(player), @style, neighbor_name(@game), @chosen.kept())
    result == "\n{text}\n\n{@question()}"
  }

  claim if reply is :command(:plans) {
    result == "\n{plans_table(@game.view(player), @style)}\n\n{@question()}"
  }

  claim @has_quit == (old @has_quit or reply == :command(:quit))

  match replies.parse(line, @game.painters[player].herd, @chosen) {
    :play(move) => @play(move)
    :choose(choice) => {
      @chosen = choice
      "\n{@question()}"
    }
    :command(:back) => {
      @chosen = :nothing
      "\n{@question()}"
    }
    :command(:advice) => {
      text = advice(@game.view(player), @style, neighbor_name(@game), @chosen.kept())
      "\n{text}\n\n{@question()}"
    }
    :command(:plans) => "\n{plans_table(@game.view(player), @style)}\n\n{@question()}"
    :command(:rules) => "\n{rules()}\n\n{@question()}"
    :command(:teams) => "\n{team_sheets(@game)}\n\n{@question()}"
    :command(:memory) => "\n{herds_on_the_way(@game)}\n\n{@question()}"
    :command(:quit) => @quit()
    :mistake(mistake) => mistake.message
  }
}

pub fn Session.quit(edit self) -> Text {
  // Leaving loses no move that's been played, and plays none that's waiting.
  claim @game == old @game, @played == old @played, @chosen == old @chosen
  claim @has_quit

  @has_quit = true
  farewell
}

fn Session.play(edit self, move: Move) -> Text {
  @chosen = :nothing
  @played.push(move)
  news = play_out(edit @game, @style, move)
  if @game.is_over() { return news + final_scores(@game) }
  "{news}{turn_heading(@game)}\n{@question()}"
}
