// Plays whole games, and compares what's printed with what the referee knows.
import ./coach { advised_move }
import ./deck
import ./drawn_games { both_keys, key, play_drawn_game }
import ./helpers { best_points, looks, model_grid, model_team_points }
import ./horses { Coat, Horse, Look }
import ./referee { Referee }
import ./session { Session }
import ./standings { team_sheets, verdict }
import ./styles { Style }

const painters: List<Text> = ["You", "Mabel", "Otto", "Wren"]

fn label(look: Look) -> Text { "{look.coat.name} {look.dapples}" }

fn dappled(horse: Horse) -> Horse {
  Horse { ..horse, look: Look { ..horse.look, dapples: horse.look.dapples + 1 } }
}

fn added(stable: [Horse], horse: Horse) -> Int {
  best_points(stable + [horse]) - best_points(stable)
}

// The lines that aren't blank, with one space between their words.
fn squeezed(text: Str) -> Text {
  text.lines()
    .filter(line => not line.is_blank())
    .map(line => line.words().list().join(" "))
    .join("\n")
}

// The horse as it was when the player last passed it on, if it has this round.
fn as_left(referee: Referee, horse: Horse) -> Horse? {
  referee.view(0).passed.flat_map(herd => copy herd).last_where(it => it.name == horse.name)
}

fn grid(referee: Referee) -> Text { squeezed(model_grid(referee.stables)) }

fn keep_screen(referee: Referee) -> Text {
  neighbor = referee.neighbor(0)
  herd = referee.herds[0]
  var text = "horse for you for {painters[neighbor]}"
  for at, horse in herd {
    text += "\n{key(at)} {horse.name} {label(horse.look)} {"*".repeat(horse.look.dapples)}"
    handed_on = if herd.size == 2 { dappled(horse) } else { horse }
    for points in [added(referee.stables[0], horse), added(referee.stables[neighbor], handed_on)] {
      text += if points == 0 { " -" } else { " +{points}" }
    }

    before = as_left(referee, horse) else continue
    text += match horse.look.dapples - before.look.dapples {
      0 => " as you left it"
      1 => " gained 1 dapple"
      else => " gained {horse.look.dapples - before.look.dapples} dapples"
    }
  }

  name = painters[neighbor]
  fate = match herd.size {
    2 => "The horse that you don't keep gets your dapple, and goes to {name}.\n"
      + "The points for {name} count that dapple."
    3 | 4 => "This herd goes to {name}, and won't come back."
    else => "This herd goes to {name}, and {herd.size - 4} of it will come back to you."
  }

  squeezed("{text}\n{fate}\nKeep which horse?")
}

fn effect(stable: [Horse], horse: Horse) -> Text {
  before = added(stable, horse)
  after = added(stable, dappled(horse))
  match (after - before).sign() {
    1 => "improves to +{after}"
    -1 => "spoils +{before} to +{after}"
    else => if before > 0 { "+{before} either way" } else { "-" }
  }
}

// How the horse at this position of the player's herd could come back, if it isn't dappled now.
fn coming_back(referee: Referee, keep: Int, at: Int) -> Horse {
  herd = referee.herds[0]
  is_first = every earlier in 0..at { earlier == keep }
  if referee.style is :gentle and is_first { return dappled(dappled(dappled(herd[at]))) }
  if herd.size == 5 { dappled(herd[at]) } else { herd[at] }
}

fn dapple_screen(referee: Referee, keep: Int) -> Text {
  neighbor = referee.neighbor(0)
  herd = referee.herds[0]
  var text = "horse for {painters[neighbor]}{if herd.size > 4 { " if it comes back" } else { "" }}"
  for at, horse in herd {
    if at == keep { continue }
    text += "\n{key(at)} {horse.name} {label(horse.look)} > {horse.look.dapples + 1}"
    text += " {effect(referee.stables[neighbor], horse)}"
    if herd.size > 4 {
      text += " {effect(referee.stables[0] + [herd[keep]], coming_back(referee, keep, at))}"
    }
  }

  if herd.size == 5 {
    text += "\nThe horse that comes back has to gain a dapple on its way."
    text += "\nThe points if it comes back count that dapple."
  }

  if referee.style is :gentle and herd.size >= 5 {
    text += "\nEach gentle rival either keeps the top horse or dapples it."
    text += "\nIts points if it comes back count three more dapples in all."
  }

  "{text}\nYou're keeping {herd[keep].name}. Dapple which horse?"
}

const press_enter = "Press Enter to pass the herd, or type back."

fn waiting_screen(kept: Horse, target: Horse) -> Text {
  "You're keeping {kept.name} ({label(kept.look)}), "
    + "and dappling {target.name} (to {label(dappled(target).look)}).\n{press_enter}"
}

fn memory_screen(referee: Referee) -> Text {
  var lines = List<Text>()
  for at, holder in [referee.neighbor(2), 2, referee.neighbor(0)] {
    turns = at + 1
    remembered = referee.herds[holder].filter_map(horse => as_left(referee, horse))
    if remembered.size <= turns { continue }
    wait = if turns == 1 { "1 turn" } else { "{turns} turns" }
    lines.push("With {painters[holder]}, and back in {wait}. As you left them:")
    lines.append(remembered.map(horse => "{horse.name} {label(horse.look)}"))
  }

  if lines.is_empty() { "No herd that you've passed is on its way back." } else { lines.join("\n") }
}

fn advice_screen(referee: Referee, kept: Size?) -> Text {
  herd = referee.herds[0]
  move = advised_move(referee.view(0), referee.style, kept)
  (keep, dapple) = (move.keep, move.target())
  var text = if kept is some(at) { "With {herd[at].name} kept, the coach" } else { "The coach" }
  text += " would play {key(keep)} {key(dapple)}."
  points = added(referee.stables[0], herd[keep])
  text += "\nKeep {herd[keep].name} ({label(herd[keep].look)}) for +{points}."
  text += "\nDapple {herd[dapple].name} (to {label(dappled(herd[dapple]).look)})."
  if herd.size > 2 {
    neighbor = referee.neighbor(0)
    text += "\nfor {painters[neighbor]}: {effect(referee.stables[neighbor], herd[dapple])}"
  }

  if herd.size > 4 {
    returned = coming_back(referee, keep, dapple)
    text += "\nif it comes back: {effect(referee.stables[0] + [herd[keep]], returned)}"
  }

  text.replace(" for +0.", ".").lines().filter(line => not line.ends_with(": -")).join("\n")
}

// How each horse that the player has seen could come back, if it kept the one at this position.
fn seen_coming_back(referee: Referee, keep: Int) -> List<Look> {
  var seen = List<Look>()
  for at in 0..referee.herds[0].size {
    if at != keep and referee.herds[0].size > 4 { seen.push(coming_back(referee, keep, at).look) }
  }

  for at, holder in [referee.neighbor(2), 2, referee.neighbor(0)] {
    turns = at + 1
    remembered = referee.herds[holder].filter_map(horse => as_left(referee, horse))
    if remembered.size <= turns { continue }
    for place, horse in remembered {
      if referee.style is :gentle and place == 0 {
        // This peeks at the dapples that it really has by now, which the player has to work out.
        real = referee.herds[holder][0].look
        seen.push(Look { ..real, dapples: real.dapples + turns })
      } else {
        seen.push(if remembered.size == turns + 1 { dappled(horse).look } else { horse.look })
      }
    }
  }

  seen
}

// Tries every coat, with more dapples than any horse can have.
fn plans_cell(referee: Referee, keep: Int) -> Text {
  now = referee.stables[0]
  after = now + [referee.herds[0][keep]]
  stabled = after + referee.stables[1] + referee.stables[2] + referee.stables[3]
  seen = seen_coming_back(referee, keep)
  has_held_every_herd = referee.undealt.is_empty() and referee.herds[0].size <= 7
  var plans = List<(Int, Bool, Text)>()
  for coat in Coat.all {
    cards = if coat is :pearl | :gold { 4 } else { 18 }
    if stabled.count(horse => horse.look.coat == coat) == cards { continue }
    for dapples in 0..15 {
      horse = Horse { name: "Wanted", look: Look { coat, dapples } }
      could_become_it = seen.any(look => look.coat == coat and look.dapples <= dapples)
      if has_held_every_herd and not could_become_it { continue }
      points = added(after, horse)
      if points <= added(now, horse) or label(horse.look) == "gold 0" { continue }
      mark = if seen.has(horse.look) { "!" } else { "" }
      plans.push((-points, mark.is_empty(), "{label(horse.look)} +{points}{mark}"))
    }
  }

  shown = plans.sorted_by(plan => (plan.0, plan.1)).first_items(3).map(plan => plan.2)
  if shown.is_empty() { "-" } else { shown.join(", ") }
}

fn plans_screen(referee: Referee) -> Text {
  var text = "horse would set up"
  for at, horse in referee.herds[0] {
    text += "\n{key(at)} {horse.name} {label(horse.look)} {plans_cell(referee, at)}"
  }

  text
    + "\nEach is a horse to look for, and what it would then add."
    + "\nA ! marks one that you've seen, and that could come back to you."
}

fn heading(referee: Referee) -> Text {
  kept = referee.stables[0].size
  "=== Round {kept / 10 + 1} of 2, turn {kept % 10 + 1} of 10 ==="
}

table title_of(points: Int) -> Str {
  2    => "rare"
  4    => "pair"
  6    => "perfect rare"
  7    => "parade"
  9    => "troika"
  10   => "rainbow"
  12   => "grand parade"
  15   => "four-in-hand"
  else => "no team"
}

// Several groupings may be best, so this checks the one that's shown.
fn expect_true_sheet(sheet: Str, name: Str, stable: [Horse]) {
  lines = sheet.replace(",\n", ",").lines().map(line => copy line)
  expect lines[0] == "{name}: {best_points(stable)} points"
  var shown = List<Look>(), total = 0
  for line in lines[1..] {
    points = line[..4].trim().to_int() else panic("a line begins with its points")
    members = looks(line[20..])
    expect line[4..20].trim() == title_of(points)
    expect points == 0 or points == model_team_points(members)
    shown.extend(members)
    total += points
  }

  expect total == best_points(stable)
  expect shown.map(look => label(look)).sorted() == stable.map(horse => label(horse.look)).sorted()
}

// The session's team sheets, once they've been checked against the referee's stables.
fn checked_sheets(session: Session, referee: Referee) -> Text {
  text = team_sheets(session.game)
  sheets = text.split_text("\n\n").list()
  expect sheets.size == 4
  for seat, sheet in sheets {
    expect_true_sheet(sheet, painters[seat], referee.stables[seat])
  }

  squeezed(text)
}

// Takes each painter's dapples off again, one at a time.
fn dapples_screen(referee: Referee) -> Text {
  var text = "What each painter's dapples did to each score:\npainted by You Mabel Otto Wren"
  for seat, painter in painters {
    text += "\n{painter}"
    for stable in referee.stables {
      var bare = copy stable
      for (by, name) in referee.dappled {
        at = bare.find_where(horse => horse.name == name) else continue
        if by == seat { bare[at].look.dapples -= 1 }
      }

      points = best_points(stable) - best_points(bare)
      text += " {["-", "", "+"][points.sign() + 1]}{points.abs()}"
    }
  }

  text
}

// All that follows the news of a move.
fn after_news(session: Session, referee: Referee) -> Text {
  sheets = checked_sheets(session, referee)
  next_turn = "{heading(referee)}\n{grid(referee)}\n{keep_screen(referee)}"
  match referee.stables[0].size {
    10 => "=== After round 1 ===\n{sheets}\n"
      + "Fresh herds are dealt, and they go around the other way.\n{next_turn}"
    20 => "=== Final scores ===\n{sheets}\n{dapples_screen(referee)}\n{verdict(session.game)}"
    else => next_turn
  }
}

// Each of these commands shows what it's asked for, and then repeats the question.
fn expect_commands(
  edit session: Session,
  referee: Referee,
  rules: Str,
  kept: Size?,
  question: Str,
) {
  sheets = checked_sheets(session, referee)
  expect squeezed(session.answer("advice")) == "{advice_screen(referee, kept)}\n{question}"
  expect squeezed(session.answer("plans")) == "{plans_screen(referee)}\n{question}"
  expect squeezed(session.answer("teams")) == "{sheets}\n{question}"
  expect squeezed(session.answer("memory")) == "{memory_screen(referee)}\n{question}"
  expect squeezed(session.answer("rules")) == "{rules}\n{question}"
}

const rules_file: [u8] = embed "rules.txt"

// The line that announces the horse at this position of a stable.
fn news(referee: Referee, seat: Int, at: Int, painted: [Text]) -> Text {
  horse = referee.stables[seat][at]
  points = added(referee.stables[seat][..at], horse)
  who = if seat == 0 { "You keep" } else { "{painters[seat]} keeps" }
  gain = if points > 0 { " for +{points}" } else { "" }
  remark = if painted.has(horse.name) { " It wears your dapple." } else { "" }
  "{who} {horse.name} ({label(horse.look)}){gain}.{remark}"
}

test "all game long, every screen is true" {
  set_time_limit(120s)
  seed = each(1..=3)
  style = each(Style.all)
  cards = deck.shuffled(seed)
  var referee = Referee(cards, style), painted = List<Text>()
  rules = squeezed(rules_file.utf8_lossy())
  opening = Session(cards, style).opening()
  expect squeezed(opening) == "{rules}\n{heading(referee)}\n{keep_screen(referee)}"
  _ = play_drawn_game(seed, style, (edit session, move) => {
    (keep, dapple) = (move.keep, move.target())
    expect_commands(edit session, referee, rules, none, keep_screen(referee))
    if referee.herds[0].size > 2 {
      expect squeezed(session.answer(key(keep))) == dapple_screen(referee, keep)
      expect squeezed(session.answer("back")) == keep_screen(referee)
      _ = session.answer(key(keep))
      expect_commands(edit session, referee, rules, keep, dapple_screen(referee, keep))
    }

    target = referee.herds[0][dapple]
    question = waiting_screen(referee.herds[0][keep], target)
    last_key = key(if referee.herds[0].size > 2 { dapple } else { keep })
    expect session.answer(last_key) == "\n{question}"
    expect session.answer(last_key) == press_enter
    expect_commands(edit session, referee, rules, keep, question)

    painted.push(target.name)
    kept_before = referee.stables[0].size
    text = squeezed(session.answer(if seed == 1 { both_keys(move) } else { "" }))
    referee.play(move)

    var lines = List<Text>()
    for at in kept_before..referee.stables[0].size {
      if at > kept_before { lines.push("Each herd is down to its last horse.") }
      lines.append(List.filled_by(4, seat => news(referee, seat, at, painted)))
    }

    lines.insert(
      1,
      "You dapple {target.name} (now {target.look.coat.name} {target.look.dapples + 1}).",
    )
    expect text == "{lines.join("\n")}\n{after_news(session, referee)}"
  })
}

test "against gentle rivals, the top row's hint is for the horse that does come back" (seed: u32) {
  set_time_limit(120s)

  // By the horse's name: its row, the stable that the row is for, and whether it was then dappled.
  var hinted = Map<Text, (Text, List<Horse>, Bool)>()
  _ = play_drawn_game(seed, :gentle, (edit session, move) => {
    (keep, dapple) = (move.keep, move.target())
    herd = session.game.painters[0].herd
    if herd.size > 4 {
      top = if keep == 0 { 1 } else { 0 }
      row = squeezed(session.answer(key(keep))).lines()[1]
      stable = session.game.painters[0].stable + [herd[keep]]
      hinted[herd[top].name] = (row, stable, dapple == top)
    }

    _ = session.answer(both_keys(move))

    // The last horse of a round goes straight to the stable.
    painter = session.game.painters[0]
    for horse in painter.herd + painter.stable.last_items(1) {
      (row, stable, was_dappled) = hinted.swap_remove(horse.name) else continue
      var spared = copy horse
      if was_dappled { spared.look.dapples -= 1 }
      expect row.ends_with(" {effect(stable, spared)}")
    }
  })
}
