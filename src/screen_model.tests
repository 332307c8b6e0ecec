// What each screen should say, worked out from what the referee knows. It takes the coach's move
// and the best scores from the code, and none of its words or hints.
import ./coach { advised_move }
import ./drawn_games { key }
import ./helpers { best_points, model_grid }
import ./horses { Coat, Horse, Look }
import ./referee { Referee }

pub const painters: List<Text> = ["You", "Mabel", "Otto", "Wren"]

pub fn label(look: Look) -> Text { "{look.coat.name} {look.dapples}" }

fn dappled(horse: Horse) -> Horse {
  Horse { ..horse, look: Look { ..horse.look, dapples: horse.look.dapples + 1 } }
}

fn added(stable: [Horse], horse: Horse) -> Int {
  best_points(stable + [horse]) - best_points(stable)
}

// The lines that aren't blank, with one space between their words.
pub fn squeezed(text: Str) -> Text {
  text.lines()
    .filter(line => not line.is_blank())
    .map(line => line.words().list().join(" "))
    .join("\n")
}

// The horse as it was when the player last passed it on, if it has this round.
fn as_left(referee: Referee, horse: Horse) -> Horse? {
  referee.view(0).passed.flat_map(herd => copy herd).last_where(it => it.name == horse.name)
}

pub fn grid(referee: Referee) -> Text { squeezed(model_grid(referee.stables)) }

pub fn keep_screen(referee: Referee) -> Text {
  neighbor = referee.neighbor(0)
  herd = referee.herds[0]
  var text = "horse for you for {painters[neighbor]}"
  for at, horse in herd {
    text += "\n{key(at)} {horse.name} {label(horse.look)} {"*".repeat(horse.look.dapples)}"
    handed_on = if herd.size == 2 { dappled(horse) } else { horse }
    for points in [added(referee.stables[0], horse), added(referee.stables[neighbor], handed_on)] {
      text += if points == 0 { " -" } else { " +{points}" }
    }

    before = as_left(referee, horse) else continue
    text += match horse.look.dapples - before.look.dapples {
      0 => " as you left it"
      1 => " gained 1 dapple"
      else => " gained {horse.look.dapples - before.look.dapples} dapples"
    }
  }

  name = painters[neighbor]
  fate = match herd.size {
    2 => "The horse that you don't keep gets your dapple, and goes to {name}.\n"
      + "The points for {name} count that dapple."
    3 | 4 => "This herd goes to {name}, and won't come back."
    else => "This herd goes to {name}, and {herd.size - 4} of it will come back to you."
  }

  squeezed("{text}\n{fate}\nKeep which horse?")
}

pub fn effect(stable: [Horse], horse: Horse) -> Text {
  before = added(stable, horse)
  after = added(stable, dappled(horse))
  match (after - before).sign() {
    1 => "improves to +{after}"
    -1 => "spoils +{before} to +{after}"
    else => if before > 0 { "+{before} either way" } else { "-" }
  }
}

// How the horse at this position of the player's herd could come back, if it isn't dappled now.
fn coming_back(referee: Referee, keep: Int, at: Int) -> Horse {
  herd = referee.herds[0]
  is_first = every earlier in 0..at { earlier == keep }
  if referee.style is :gentle and is_first { return dappled(dappled(dappled(herd[at]))) }
  if herd.size == 5 { dappled(herd[at]) } else { herd[at] }
}

pub fn dapple_screen(referee: Referee, keep: Int) -> Text {
  neighbor = referee.neighbor(0)
  herd = referee.herds[0]
  var text = "horse for {painters[neighbor]}{if herd.size > 4 { " if it comes back" } else { "" }}"
  for at, horse in herd {
    if at == keep { continue }
    text += "\n{key(at)} {horse.name} {label(horse.look)} > {horse.look.dapples + 1}"
    text += " {effect(referee.stables[neighbor], horse)}"
    if herd.size > 4 {
      text += " {effect(referee.stables[0] + [herd[keep]], coming_back(referee, keep, at))}"
    }
  }

  if herd.size == 5 {
    text += "\nThe horse that comes back has to gain a dapple on its way."
    text += "\nThe points if it comes back count that dapple."
  }

  if referee.style is :gentle and herd.size >= 5 {
    text += "\nEach gentle rival either keeps the top horse or dapples it."
    text += "\nIts points if it comes back count three more dapples in all."
  }

  "{text}\nYou're keeping {herd[keep].name}. Dapple which horse?"
}

pub const press_enter = "Press Enter to pass the herd, or type back."

pub fn waiting_screen(kept: Horse, target: Horse) -> Text {
  "You're keeping {kept.name} ({label(kept.look)}), "
    + "and dappling {target.name} (to {label(dappled(target).look)}).\n{press_enter}"
}

pub fn memory_screen(referee: Referee) -> Text {
  var lines = List<Text>()
  for at, holder in [referee.neighbor(2), 2, referee.neighbor(0)] {
    turns = at + 1
    remembered = referee.herds[holder].filter_map(horse => as_left(referee, horse))
    if remembered.size <= turns { continue }
    wait = if turns == 1 { "1 turn" } else { "{turns} turns" }
    lines.push("With {painters[holder]}, and back in {wait}. As you left them:")
    lines.append(remembered.map(horse => "{horse.name} {label(horse.look)}"))
  }

  if lines.is_empty() { "No herd that you've passed is on its way back." } else { lines.join("\n") }
}

pub fn advice_screen(referee: Referee, kept: Size?) -> Text {
  herd = referee.herds[0]
  move = advised_move(referee.view(0), referee.style, kept)
  (keep, dapple) = (move.keep, move.target())
  var text = if kept is some(at) { "With {herd[at].name} kept, the coach" } else { "The coach" }
  text += " would play {key(keep)} {key(dapple)}."
  points = added(referee.stables[0], herd[keep])
  text += "\nKeep {herd[keep].name} ({label(herd[keep].look)}) for +{points}."
  text += "\nDapple {herd[dapple].name} (to {label(dappled(herd[dapple]).look)})."
  if herd.size > 2 {
    neighbor = referee.neighbor(0)
    text += "\nfor {painters[neighbor]}: {effect(referee.stables[neighbor], herd[dapple])}"
  }

  if herd.size > 4 {
    returned = coming_back(referee, keep, dapple)
    text += "\nif it comes back: {effect(referee.stables[0] + [herd[keep]], returned)}"
  }

  text.replace(" for +0.", ".").lines().filter(line => not line.ends_with(": -")).join("\n")
}

// How each horse that the player has seen could come back, if it kept the one at this position.
fn seen_coming_back(referee: Referee, keep: Int) -> List<Look> {
  var seen = List<Look>()
  for at in 0..referee.herds[0].size {
    if at != keep and referee.herds[0].size > 4 { seen.push(coming_back(referee, keep, at).look) }
  }

  for at, holder in [referee.neighbor(2), 2, referee.neighbor(0)] {
    turns = at + 1
    remembered = referee.herds[holder].filter_map(horse => as_left(referee, horse))
    if remembered.size <= turns { continue }
    for place, horse in remembered {
      if referee.style is :gentle and place == 0 {
        // This peeks at the dapples that it really has by now, which the player has to work out.
        real = referee.herds[holder][0].look
        seen.push(Look { ..real, dapples: real.dapples + turns })
      } else {
        seen.push(if remembered.size == turns + 1 { dappled(horse).look } else { horse.look })
      }
    }
  }

  seen
}

// Tries every coat, with more dapples than any horse can have.
fn plans_cell(referee: Referee, keep: Int) -> Text {
  now = referee.stables[0]
  after = now + [referee.herds[0][keep]]
  stabled = after + referee.stables[1] + referee.stables[2] + referee.stables[3]
  seen = seen_coming_back(referee, keep)
  has_held_every_herd = referee.undealt.is_empty() and referee.herds[0].size <= 7
  var plans = List<(Int, Bool, Text)>()
  for coat in Coat.all {
    cards = if coat is :pearl | :gold { 4 } else { 18 }
    if stabled.count(horse => horse.look.coat == coat) == cards { continue }
    for dapples in 0..15 {
      horse = Horse { name: "Wanted", look: Look { coat, dapples } }
      could_become_it = seen.any(look => look.coat == coat and look.dapples <= dapples)
      if has_held_every_herd and not could_become_it { continue }
      points = added(after, horse)
      if points <= added(now, horse) or label(horse.look) == "gold 0" { continue }
      mark = if seen.has(horse.look) { "!" } else { "" }
      plans.push((-points, mark.is_empty(), "{label(horse.look)} +{points}{mark}"))
    }
  }

  shown = plans.sorted_by(plan => (plan.0, plan.1)).first_items(3).map(plan => plan.2)
  if shown.is_empty() { "-" } else { shown.join(", ") }
}

pub fn plans_screen(referee: Referee) -> Text {
  var text = "horse would set up"
  for at, horse in referee.herds[0] {
    text += "\n{key(at)} {horse.name} {label(horse.look)} {plans_cell(referee, at)}"
  }

  text
    + "\nEach is a horse to look for, and what it would then add."
    + "\nA ! marks one that you've seen, and that could come back to you."
}

pub fn heading(referee: Referee) -> Text {
  kept = referee.stables[0].size
  "=== Round {kept / 10 + 1} of 2, turn {kept % 10 + 1} of 10 ==="
}

// Takes each painter's dapples off again, one at a time.
pub fn dapples_screen(referee: Referee) -> Text {
  var text = "What each painter's dapples did to each score:\npainted by You Mabel Otto Wren"
  for seat, painter in painters {
    text += "\n{painter}"
    for stable in referee.stables {
      var bare = copy stable
      for (by, name) in referee.dappled {
        at = bare.find_where(horse => horse.name == name) else continue
        if by == seat { bare[at].look.dapples -= 1 }
      }

      points = best_points(stable) - best_points(bare)
      text += " {["-", "", "+"][points.sign() + 1]}{points.abs()}"
    }
  }

  text
}

// The line that announces the horse at this position of a stable.
pub fn news(referee: Referee, seat: Int, at: Int, painted: [Text]) -> Text {
  horse = referee.stables[seat][at]
  points = added(referee.stables[seat][..at], horse)
  who = if seat == 0 { "You keep" } else { "{painters[seat]} keeps" }
  gain = if points > 0 { " for +{points}" } else { "" }
  remark = if painted.has(horse.name) { " It wears your dapple." } else { "" }
  "{who} {horse.name} ({label(horse.look)}){gain}.{remark}"
}
