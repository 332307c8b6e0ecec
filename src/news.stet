// Words what happens at the table.
import ./game { Game, Seat, seats }
import ./horses { looks_of }
import ./moves { Move }
import ./scoring { points_added }
import ./seating { painter_name, player }
import ./standings { dapples_table, team_sheets, verdict }

// What each painter does, given the table before these moves are played.
pub fn turn_news(game: Game, moves: [Move; seats]) -> Text {
  lines = List.filled_by(seats, seat => describe(game, seat, moves[seat]))
  "\n{lines.join("\n")}\n"
}

// Everyone sees which horse was kept, but only its painter knows where a dapple went.
fn describe(game: Game, seat: Seat, move: Move) -> Text {
  painter = game.painters[seat]
  kept = painter.herd[move.keep]
  what = kept.label_with_gain(points_added(looks_of(painter.stable), kept.look))
  remark = if game.painters[player].painted.has(kept.name) { " It wears your dapple." } else { "" }
  if seat != player { return "{painter_name(seat)} keeps {what}.{remark}" }
  at = move.dapple else return "You keep {what}.{remark}"
  painted = painter.herd[at]
  painting = "You dapple {painted.name} (now {painted.look.dappled().label()})."
  "You keep {what}.{remark}\n{painting}"
}

pub const last_horses = "\nEach herd is down to its last horse."

pub fn between_rounds(game: Game) -> Text {
  "\n=== After round {game.round} ===\n\n{team_sheets(game)}\n"
    + "\nFresh herds are dealt, and they go around the other way.\n"
}

pub fn final_scores(game: Game) -> Text {
  "\n=== Final scores ===\n\n{team_sheets(game)}\n\n{dapples_table(game)}\n\n{verdict(game)}"
}
