// What the player is shown before each step of a move.
import ./game { Game, View, herd_size, rounds, seats }
import ./hints { keep_hint, points_if_back, points_if_passed }
import ./horses { Horse }
import ./layout { columns }
import ./moves { Move }
import ./recollection { change_since_passed }
import ./replies { Mistake, letter }
import ./returning { comes_back, horses_left, is_dapple_forced }
import ./scoring
import ./seating { neighbor_name, player }
import ./standings { stables_grid }
import ./styles { Style }

pub fn turn_heading(game: Game) -> Text {
  turn = herd_size - game.painters[player].herd.size + 1
  title = "=== Round {game.round} of {rounds}, turn {turn} of {herd_size} ==="
  if game.painters[player].stable.is_empty() { return "\n{title}\n" }
  "\n{title}\n\n{stables_grid(game)}\n"
}

fn gain(points: Int) -> Text {
  if points == 0 { "-" } else { "+{points}" }
}

pub fn ask_keep(game: Game) -> Text {
  // Every hint is for the player's own seat, and no points are worked out in any other way.
  claim before keep_hint(seen, _) { seen == game.view(player) }
  claim never uses scoring.best_grouping except [keep_hint]

  view = game.view(player)
  neighbor = neighbor_name(game)
  var rows: List<List<Text>> = [["", "horse", "", "", "for you", "for {neighbor}"]]
  for at, horse in view.herd {
    worth = keep_hint(view, at)
    rows.push([
      "{letter(at)}",
      horse.name,
      horse.look.label(),
      "*".repeat(horse.look.dapples),
      gain(worth.for_player),
      gain(worth.for_neighbor),
      change_since_passed(horse, view),
    ])
  }

  fate = if comes_back(view.herd) {
    "This herd goes to {neighbor}, and {horses_left(view.herd, seats)} of it will come back to you."
  } else if is_dapple_forced(view.herd, 1) {
    "The horse that you don't keep gets your dapple, and goes to {neighbor}.\n"
      + "The points for {neighbor} count that dapple."
  } else {
    "This herd goes to {neighbor}, and won't come back."
  }

  "{columns(rows)}\n\n{fate}\nKeep which horse?"
}

pub fn ask_dapple(game: Game, style: Style, keep: Size) -> Text {
  // Every hint is for the player's own seat, and no points are worked out in any other way.
  claim before points_if_passed(seen, _, _) { seen == game.view(player) }
  claim before points_if_back(seen, against, _, _) {
    seen == game.view(player) and against == style
  }

  claim never uses scoring.best_grouping except [points_if_passed, points_if_back]

  view = game.view(player)
  kept = view.herd[keep]
  var rows: List<List<Text>> = [["", "horse", ""] + dapple_headings(view, neighbor_name(game))]
  for at, horse in view.herd {
    if at == keep { continue }
    change = "{horse.look.label()} > {horse.look.dapples + 1}"
    rows.push(["{letter(at)}", horse.name, change] + dapple_hints(view, style, keep, at))
  }

  var notes = ""
  if is_dapple_forced(view.herd, seats) {
    notes += "The horse that comes back has to gain a dapple on its way.\n"
      + "The points if it comes back count that dapple.\n"
  }

  if style is :gentle and comes_back(view.herd) {
    notes += "Each gentle rival either keeps the top horse or dapples it.\n"
      + "Its points if it comes back count three more dapples in all.\n"
  }

  "{columns(rows)}\n\n{notes}You're keeping {kept.name}. Dapple which horse?"
}

// The columns of hints at the dapple question.
pub fn dapple_headings(view: View, neighbor: Str) -> List<Text> {
  var headings: List<Text> = ["for {neighbor}"]
  if comes_back(view.herd) { headings.push("if it comes back") }
  headings
}

// What a dapple on the horse at this position would do, for each of those columns.
pub fn dapple_hints(view: View, style: Style, keep: Size, at: Size) -> List<Text> {
  sparing = sparing_move(view.herd, keep, at)
  dappling = Move { keep, dapple: at }
  var effects: List<Text> = [
    change_in_points(points_if_passed(view, sparing, at), points_if_passed(view, dappling, at)),
  ]
  if comes_back(view.herd) {
    if_spared = points_if_back(view, style, sparing, at)
    effects.push(change_in_points(if_spared, points_if_back(view, style, dappling, at)))
  }

  effects
}

// A move that keeps one horse, and leaves another undappled if it can be.
fn sparing_move(herd: [Horse], keep: Size, spared: Size) -> Move {
  require keep < herd.size, spared < herd.size, keep != spared

  claim result.is_allowed(herd), result.keep == keep
  claim if herd.size > 2 { result.dapple != spared }

  if herd.size == 2 { return Move { keep, dapple: spared } }
  Move { keep, dapple: [0, 1, 2].first_where(at => at != keep and at != spared) }
}

pub fn ask_to_confirm(game: Game, move: Move) -> Text {
  herd = game.painters[player].herd
  kept = herd[move.keep]
  painted = herd[move.target()]
  "You're keeping {kept.label()}, "
    + "and dappling {painted.name} (to {painted.look.dappled().label()}).\n"
    + Mistake.not_confirmed.message
}

fn change_in_points(before: Int, after: Int) -> Text {
  if after > before { return "improves to +{after}" }
  if after < before { return "spoils +{before} to +{after}" }
  if after == 0 { "-" } else { "+{after} either way" }
}
