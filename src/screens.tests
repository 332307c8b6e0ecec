// Plays whole games, and compares what's printed with the model of the screens.
import ./deck
import ./drawn_games { both_keys, key, play_drawn_game }
import ./helpers { best_points, looks, model_team_points }
import ./horses { Horse, Look }
import ./referee { Referee }
import ./screen_model {
  advice_screen, dapple_screen, dapples_screen, effect, grid, heading, keep_screen, label,
  memory_screen, news, painters, plans_screen, press_enter, squeezed, waiting_screen,
}
import ./session { Session }
import ./standings { team_sheets, verdict }
import ./styles { Style }

const rules_file: [u8] = embed "rules.txt"

test "all game long, every screen is true" {
  set_time_limit(120s)
  seed = each(1..=3)
  style = each(Style.all)
  cards = deck.shuffled(seed)
  var referee = Referee(cards, style), painted = List<Text>()
  rules = squeezed(rules_file.utf8_lossy())
  opening = Session(cards, style).opening()
  expect squeezed(opening) == "{rules}\n{heading(referee)}\n{keep_screen(referee)}"
  _ = play_drawn_game(seed, style, (edit session, move) => {
    (keep, dapple) = (move.keep, move.target())
    expect_commands(edit session, referee, rules, none, keep_screen(referee))
    if referee.herds[0].size > 2 {
      expect squeezed(session.answer(key(keep))) == dapple_screen(referee, keep)
      expect squeezed(session.answer("back")) == keep_screen(referee)
      _ = session.answer(key(keep))
      expect_commands(edit session, referee, rules, keep, dapple_screen(referee, keep))
    }

    target = referee.herds[0][dapple]
    question = waiting_screen(referee.herds[0][keep], target)
    last_key = key(if referee.herds[0].size > 2 { dapple } else { keep })
    expect session.answer(last_key) == "\n{question}"
    expect session.answer(last_key) == press_enter
    expect_commands(edit session, referee, rules, keep, question)

    painted.push(target.name)
    kept_before = referee.stables[0].size
    text = squeezed(session.answer(if seed == 1 { both_keys(move) } else { "" }))
    referee.play(move)

    var lines = List<Text>()
    for at in kept_before..referee.stables[0].size {
      if at > kept_before { lines.push("Each herd is down to its last horse.") }
      lines.append(List.filled_by(4, seat => news(referee, seat, at, painted)))
    }

    lines.insert(
      1,
      "You dapple {target.name} (now {target.look.coat.name} {target.look.dapples + 1}).",
    )
    expect text == "{lines.join("\n")}\n{after_news(session, referee)}"
  })
}

test "against gentle rivals, the top row's hint is for the horse that does come back" (seed: u32) {
  set_time_limit(120s)

  // By the horse's name: its row, the stable that the row is for, and whether it was then dappled.
  var hinted = Map<Text, (Text, List<Horse>, Bool)>()
  _ = play_drawn_game(seed, :gentle, (edit session, move) => {
    (keep, dapple) = (move.keep, move.target())
    herd = session.game.painters[0].herd
    if herd.size > 4 {
      top = if keep == 0 { 1 } else { 0 }
      row = squeezed(session.answer(key(keep))).lines()[1]
      stable = session.game.painters[0].stable + [herd[keep]]
      hinted[herd[top].name] = (row, stable, dapple == top)
    }

    _ = session.answer(both_keys(move))

    // The last horse of a round goes straight to the stable.
    painter = session.game.painters[0]
    for horse in painter.herd + painter.stable.last_items(1) {
      (row, stable, was_dappled) = hinted.swap_remove(horse.name) else continue
      var spared = copy horse
      if was_dappled { spared.look.dapples -= 1 }
      expect row.ends_with(" {effect(stable, spared)}")
    }
  })
}

// Each of these commands shows what it's asked for, and then repeats the question.
fn expect_commands(
  edit session: Session,
  referee: Referee,
  rules: Str,
  kept: Size?,
  question: Str,
) {
  sheets = checked_sheets(session, referee)
  expect squeezed(session.answer("advice")) == "{advice_screen(referee, kept)}\n{question}"
  expect squeezed(session.answer("plans")) == "{plans_screen(referee)}\n{question}"
  expect squeezed(session.answer("teams")) == "{sheets}\n{question}"
  expect squeezed(session.answer("memory")) == "{memory_screen(referee)}\n{question}"
  expect squeezed(session.answer("rules")) == "{rules}\n{question}"
}

// All that follows the news of a move.
fn after_news(session: Session, referee: Referee) -> Text {
  sheets = checked_sheets(session, referee)
  next_turn = "{heading(referee)}\n{grid(referee)}\n{keep_screen(referee)}"
  match referee.stables[0].size {
    10 => "=== After round 1 ===\n{sheets}\n"
      + "Fresh herds are dealt, and they go around the other way.\n{next_turn}"
    20 => "=== Final scores ===\n{sheets}\n{dapples_screen(referee)}\n{verdict(session.game)}"
    else => next_turn
  }
}

// The session's team sheets, once they've been checked against the referee's stables.
fn checked_sheets(session: Session, referee: Referee) -> Text {
  text = team_sheets(session.game)
  sheets = text.split_text("\n\n").list()
  expect sheets.size == 4
  for seat, sheet in sheets {
    expect_true_sheet(sheet, painters[seat], referee.stables[seat])
  }

  squeezed(text)
}

// Several groupings may be best, so this checks the one that's shown.
fn expect_true_sheet(sheet: Str, name: Str, stable: [Horse]) {
  lines = sheet.replace(",\n", ",").lines().map(line => copy line)
  expect lines[0] == "{name}: {best_points(stable)} points"
  var shown = List<Look>(), total = 0
  for line in lines[1..] {
    points = line[..4].trim().to_int() else panic("a line begins with its points")
    members = looks(line[20..])
    expect line[4..20].trim() == title_of(points)
    expect points == 0 or points == model_team_points(members)
    shown.extend(members)
    total += points
  }

  expect total == best_points(stable)
  expect shown.map(look => label(look)).sorted() == stable.map(horse => label(horse.look)).sorted()
}

table title_of(points: Int) -> Str {
  2    => "rare"
  4    => "pair"
  6    => "perfect rare"
  7    => "parade"
  9    => "troika"
  10   => "rainbow"
  12   => "grand parade"
  15   => "four-in-hand"
  else => "no team"
}
