// Shorthand and models that the tests share.
import ./game { View }
import ./horses { Coat, Horse, Look }
import ./scoring { best_grouping }

// Reads a look such as "bay 2".
pub fn look(text: Str) -> Look {
  (coat, some(dapples)) = text.cut(' ') else panic("a look has two words")
  Look {
    coat: Coat.from_name(coat) else panic("no such coat"),
    dapples: dapples.to_int() else panic("dapples are a number"),
  }
}

// Reads looks such as "bay 2, gray 0".
pub fn looks(text: Str) -> List<Look> {
  if text.is_empty() { [] } else { text.split(',').map(part => look(part.trim())) }
}

// Makes a horse for each look. Their names are the prefix and then 0, 1, 2 and so on.
pub fn named(text: Str, prefix: Str = "Horse") -> List<Horse> {
  all = looks(text)
  List.filled_by(all.size, at => Horse { name: "{prefix}{at}", look: all[at] })
}

// Writes a look this many times, as in "bay 2, bay 2".
pub fn several(count: Size, text: Str) -> Text { List.filled(count, copy text).join(", ") }

// A view with these looks in its herd, in each stable, and in any herd that it passed last turn.
pub fn view_of(
  herd: Str,
  own: Str = "",
  next: Str = "",
  across: Str = "",
  last: Str = "",
  passed: Str = "",
) -> View {
  View {
    herd: named(herd),
    passed: if passed.is_empty() { [] } else { [named(passed, "Passed")] },
    stables: [named(own, "Own"), named(next, "Next"), named(across, "Across"), named(last, "Last")],
  }
}

pub fn best_points(stable: [Horse]) -> Int { best_grouping(stable.map(horse => horse.look)).points }

// What these horses score as one team, by the README's words. It's 0 if they aren't a team.
pub fn model_team_points(team: [Look]) -> Int {
  if team.size > 4 { return 0 }
  if team.size == 1 {
    return match team[0].coat {
      :pearl => if team[0].dapples == 1 { 6 } else { 2 }
      :gold => if team[0].dapples == 3 { 6 } else { 2 }
      else => 0
    }
  }

  coats = Set.of(team.map(horse => horse.coat))
  dapples = team.map(horse => horse.dapples).sorted()
  same_dapples = dapples.first() == dapples.last()
  counts_up = every at in 1..dapples.size { dapples[at] == dapples[at - 1] + 1 }
  if coats.size == 1 and same_dapples { return [4, 9, 15][team.size - 2] }
  if coats.size == 1 and counts_up { return [0, 7, 12][team.size - 2] }
  if same_dapples and coats == Set.of([Coat.bay, :black, :chestnut, :gray]) { 10 } else { 0 }
}

pub fn lines_too_wide(text: Str) -> List<Text> {
  text.lines().filter(line => line.char_count() > 80).map(line => copy line)
}

// The grid of stables, worked out from the rules.
pub fn model_grid(stables: [List<Horse>]) -> Text {
  whole = grid_with_cells_up_to(Int.max_value(), stables)
  if lines_too_wide(whole).is_empty() { whole } else { grid_with_cells_up_to(15, stables) }
}

fn grid_with_cells_up_to(width: Int, stables: [List<Horse>]) -> Text {
  var rows: List<List<Text>> = [["stables", "You", "Mabel", "Otto", "Wren"]]
  for coat in Coat.all {
    top = rows.size
    rows.push([coat.name, "-", "-", "-", "-"])
    for seat, stable in stables {
      var at = top, cell = ""
      for count in stable.filter(it => it.look.coat == coat).map(it => it.look.dapples).sorted() {
        cell = "{cell} {count}".trim()
        if cell.size > width {
          at += 1
          cell = "{count}"
        }

        if at == rows.size { rows.push(["", "", "", "", ""]) }
        rows[at][seat + 1] = cell
      }
    }
  }

  rows.push(["points"] + stables.map(stable => "{best_points(stable)}"))
  var lines = List.filled(rows.size, Text())
  for column in 0..5 {
    widest = rows.map(row => row[column].size).max() else panic("the grid has rows")
    for at, row in rows { lines[at] += "  {row[column].pad_end(widest)}" }
  }

  lines.map(line => line.trim_end()).join("\n")
}
