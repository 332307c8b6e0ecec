// Describes the stables and their scores.
import unicode/wrapping
import ./game { Game, Seat, seats }
import ./horses { Coat, Horse, Look, looks_of }
import ./layout { columns, fits_screen }
import ./scoring { best_grouping, score }
import ./seating { painter_name, player }
import ./teams { Team }

// A column for each painter, with the dapples of each horse that it has of each coat.
pub fn stables_grid(game: Game) -> Text {
  var rows: List<List<Text>> = [["stables"] + List.filled_by(seats, seat => painter_name(seat))]
  for coat in Coat.all {
    rows.push(["{coat.name}"] + game.painters.map(painter => dapples_of(coat, painter.stable)))
  }

  rows.push(["points"] + game.painters.map(painter => "{score(painter.stable)}"))
  grid = columns(rows)
  if fits_screen(grid) { grid } else { columns(rows.flat_map(row => narrowed(row))) }
}

const narrow_cell_width = 15.0  // Four of these fit on the screen, beside the coats.

// Continues each long cell of a row in its own column, on the rows below.
fn narrowed(row: [Text]) -> List<List<Text>> {
  cells = row.map(cell => wrapping.at_spaces(cell, narrow_cell_width, word => F64(word.size)))
  height = cells.map(lines => lines.size).max() else panic("a row has cells")
  List.filled_by(height, at => cells.map(lines => lines.get(at) else ""))
}

fn dapples_of(coat: Coat, stable: [Horse]) -> Text {
  dapples = looks_of(stable).filter(look => look.coat == coat).map(look => look.dapples).sorted()
  if dapples.is_empty() { "-" } else { dapples.map(count => "{count}").join(" ") }
}

fn team_title(team: Team) -> Str {
  match team {
    :solo(look) => if look.is_perfect() { "perfect rare" } else { "rare" }
    :pair(_) => "pair"
    :troika(_) => "troika"
    :four_in_hand(_) => "four-in-hand"
    :parade(_) => "parade"
    :grand_parade(_) => "grand parade"
    :rainbow(_) => "rainbow"
  }
}

fn labels(looks: [Look]) -> Text { looks.map(look => look.label()).join(", ") }

// One painter's best grouping, richest team first, and then the horses that it leaves out.
fn team_sheet(seat: Seat, stable: [Horse]) -> Text {
  var spare = looks_of(stable).sorted_by(look => look.sort_key())
  best = best_grouping(spare)
  var lines: List<Text> = ["{painter_name(seat)}: {best.points.with_noun("point", "points")}"]
  for team in best.teams.sorted_by(team => -team.points()) {
    spare = scoring.without_team(spare, team) else panic("the grouping is legal")
    lines.push(sheet_line(team.points(), team_title(team), team.members()))
  }

  if not spare.is_empty() { lines.push(sheet_line(0, "no team", spare)) }
  lines.join("\n")
}

fn sheet_line(points: Int, title: Str, looks: [Look]) -> Text {
  lead = "{"{points}".pad_start(4)}  {title.pad_end(12)}  "

  // Five labels fit on a line, unless several have ten dapples or more.
  text = labels_after(lead, looks, 5)
  if fits_screen(text) { text } else { labels_after(lead, looks, 4) }
}

fn labels_after(lead: Str, looks: [Look], per_line: Size) -> Text {
  lead + looks.chunks(per_line).map(part => labels(part)).join(",\n{" ".repeat(lead.size)}")
}

pub fn team_sheets(game: Game) -> Text {
  List.filled_by(seats, seat => team_sheet(seat, game.painters[seat].stable)).join("\n\n")
}

// These horses as they'd be without these dapples, which are given by their horses' names.
fn without_dapples(stable: [Horse], painted: [Text]) -> List<Horse> {
  stable.map(horse => {
    dapples = horse.look.dapples - painted.count(name => name == horse.name)
    Horse { ..horse, look: Look { ..horse.look, dapples } }
  })
}

// What the dapples that one painter added did to the score of a stable, which may be its own.
fn points_from_dapples(game: Game, painter: Seat, owner: Seat) -> Int {
  spec horses = game.painters[owner].stable
  claim any bare: [Horse] {
    result == score(horses) - score(bare)
      and bare.size == horses.size
      and every at, horse in horses {
        bare[at].look.coat == horse.look.coat
          and bare[at].look.dapples + game.painters[painter].painted.count_of(horse.name)
            == horse.look.dapples
      }
  }

  stable = game.painters[owner].stable
  score(stable) - score(without_dapples(stable, game.painters[painter].painted))
}

// This gives away where dapples went, so it's only for a game that's over.
pub fn dapples_table(game: Game) -> Text {
  var rows: List<List<Text>> = [["painted by"] + List.filled_by(seats, seat => painter_name(seat))]
  for painter in 0..seats {
    cells = List.filled_by(seats, owner => signed(points_from_dapples(game, painter, owner)))
    rows.push([painter_name(painter)] + cells)
  }

  "What each painter's dapples did to each score:\n{columns(rows)}"
}

fn signed(points: Int) -> Text {
  if points > 0 { "+{points}" } else { "{points}" }
}

fn winners(game: Game) -> List<Seat> {
  // A painter wins exactly when nobody's whole stable scores more than its own.
  claim every seat in 0..seats {
    result.has(seat)
      == every other in game.painters { score(other.stable) <= score(game.painters[seat].stable) }
  }

  scores = game.painters.map(painter => score(painter.stable))
  List
    .filled_by(seats, seat => Seat(seat))
    .filter(seat => scores.all(other => other <= scores[seat]))
}

pub fn verdict(game: Game) -> Text {
  var others = winners(game)
  last = others.pop() else panic("someone has the top score")
  top = score(game.painters[last].stable)
  if not others.is_empty() {
    names = others.map(seat => painter_name(seat)).join(", ")
    return "{names} and {painter_name(last)} share the win with {top}."
  }

  if last == player { "You win with {top}!" } else { "{painter_name(last)} wins with {top}." }
}
