// Plays whole games, and compares what's printed with what the referee knows.
import random
import ./deck
import ./helpers { best_points }
import ./horses { Coat, Horse, Look }
import ./moves { Move, allowed_moves }
import ./referee { Referee }
import ./session { Session }

const painters: List<Text> = ["You", "Mabel", "Otto", "Wren"]

fn letter(at: Int) -> Text { "abcdefghij"[at..at + 1] }

fn label(look: Look) -> Text { "{look.coat.name} {look.dapples}" }

fn dappled(horse: Horse) -> Horse {
  Horse { ..horse, look: Look { ..horse.look, dapples: horse.look.dapples + 1 } }
}

fn added(stable: [Horse], horse: Horse) -> Int {
  best_points(stable + [horse]) - best_points(stable)
}

// The lines that aren't blank, with one space between their words.
fn squeezed(text: Str) -> Text {
  text.lines()
    .filter(line => not line.is_blank())
    .map(line => line.words().list().join(" "))
    .join("\n")
}

// The horse as it was when the player last passed it on, if it has this round.
fn as_left(referee: Referee, horse: Horse) -> Horse? {
  referee.view(0).passed.flat_map(herd => copy herd).last_where(it => it.name == horse.name)
}

fn grid(referee: Referee) -> Text {
  var text = "stables You Mabel Otto Wren"
  for coat in Coat.all {
    text += "\n{coat.name}"
    for stable in referee.stables {
      dapples = stable.filter(it => it.look.coat == coat).map(it => it.look.dapples).sorted()
      text += if dapples.is_empty() { " -" } else { dapples.map(count => " {count}").join("") }
    }
  }

  "{text}\npoints {referee.stables.map(stable => "{best_points(stable)}").join(" ")}"
}

fn keep_screen(referee: Referee) -> Text {
  neighbor = referee.neighbor(0)
  herd = referee.herds[0]
  var text = "horse for you for {painters[neighbor]}"
  for at, horse in herd {
    text += "\n{letter(at)} {horse.name} {label(horse.look)} {"*".repeat(horse.look.dapples)}"
    handed_on = if herd.size == 2 { dappled(horse) } else { horse }
    for points in [added(referee.stables[0], horse), added(referee.stables[neighbor], handed_on)] {
      text += if points == 0 { " -" } else { " +{points}" }
    }

    before = as_left(referee, horse) else continue
    text += match horse.look.dapples - before.look.dapples {
      0 => " as you left it"
      1 => " gained 1 dapple"
      else => " gained {horse.look.dapples - before.look.dapples} dapples"
    }
  }

  name = painters[neighbor]
  fate = match herd.size {
    2 => "The horse that you don't keep gets your dapple, and goes to {name}.\n"
      + "The points for {name} count that dapple."
    3 | 4 => "This herd goes to {name}, and won't come back."
    else => "This herd goes to {name}, and {herd.size - 4} of it will come back to you."
  }

  squeezed("{text}\n{fate}\nKeep which horse?")
}

fn effect(stable: [Horse], horse: Horse) -> Text {
  before = added(stable, horse)
  after = added(stable, dappled(horse))
  match (after - before).sign() {
    1 => "improves to +{after}"
    -1 => "spoils +{before} to +{after}"
    else => if before > 0 { "+{before} either way" } else { "-" }
  }
}

fn dapple_screen(referee: Referee, keep: Int) -> Text {
  neighbor = referee.neighbor(0)
  herd = referee.herds[0]
  var text = "horse for {painters[neighbor]}{if herd.size > 4 { " if it comes back" } else { "" }}"
  for at, horse in herd {
    if at == keep { continue }
    text += "\n{letter(at)} {horse.name} {label(horse.look)} > {horse.look.dapples + 1}"
    text += " {effect(referee.stables[neighbor], horse)}"
    if herd.size > 4 {
      text += " {effect(referee.stables[0] + [herd[keep]], horse)}"
    }
  }

  "{text}\nYou're keeping {herd[keep].name}. Dapple which horse?"
}

fn memory_screen(referee: Referee) -> Text {
  var lines = List<Text>()
  for at, holder in [referee.neighbor(2), 2, referee.neighbor(0)] {
    turns = at + 1
    remembered = referee.herds[holder].filter_map(horse => as_left(referee, horse))
    if remembered.size <= turns { continue }
    wait = if turns == 1 { "1 turn" } else { "{turns} turns" }
    lines.push("With {painters[holder]}, and back in {wait}. As you left them:")
    lines.append(remembered.map(horse => "{horse.name} {label(horse.look)}"))
  }

  if lines.is_empty() { "No herd that you've passed is on its way back." } else { lines.join("\n") }
}

// The line that announces the horse at this position of a stable.
fn news(referee: Referee, seat: Int, at: Int, painted: [Text]) -> Text {
  horse = referee.stables[seat][at]
  points = added(referee.stables[seat][..at], horse)
  who = if seat == 0 { "You keep" } else { "{painters[seat]} keeps" }
  gain = if points > 0 { " for +{points}" } else { "" }
  remark = if painted.has(horse.name) { " It wears your dapple." } else { "" }
  "{who} {horse.name} ({label(horse.look)}){gain}.{remark}"
}

test "all game long, the hints, the stables, the memory and the news are true" {
  set_time_limit(120s)
  seed = each(1..=3)
  cards = deck.shuffled(seed)
  var session = Session(cards), referee = Referee(cards), rng = random.new(seed)
  var painted = List<Text>()
  expect squeezed(session.opening()).ends_with("\n{keep_screen(referee)}")
  while rng.choice(allowed_moves(referee.herds[0])) is some(move) {
    Move { keep, dapple: some(dapple) } = move else panic("the last horse is never asked about")
    expect squeezed(session.answer("memory")) == "{memory_screen(referee)}\n{keep_screen(referee)}"
    if referee.herds[0].size > 2 {
      expect squeezed(session.answer(letter(keep))) == dapple_screen(referee, keep)
    }

    target = referee.herds[0][dapple]
    painted.push(target.name)
    kept_before = referee.stables[0].size
    text = squeezed(session.answer("{letter(keep)} {letter(dapple)}"))
    referee.play(move)

    var lines = List<Text>()
    for at in kept_before..referee.stables[0].size {
      if at > kept_before { lines.push("Each herd is down to its last horse.") }
      lines.append(List.filled_by(4, seat => news(referee, seat, at, painted)))
    }

    lines.insert(
      1,
      "You dapple {target.name} (now {target.look.coat.name} {target.look.dapples + 1}).",
    )
    expect text.starts_with("{lines.join("\n")}\n===")
    if not session.is_finished() {
      expect text.ends_with("===\n{grid(referee)}\n{keep_screen(referee)}")
    }
  }
}
