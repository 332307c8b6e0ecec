import random
import ./deck
import ./helpers { named }
import ./referee { Referee }

// Gold 0 is always out of reach too, but it sways no move of the games below.
fn may_meet_a_dead_end(view: View) -> Bool {
  stabled = view.stables.flat_map(stable => copy stable)
  view.stables[0].size >= 13 or view.herd.any(horse => {
    stabled.count(it => it.look.coat == horse.look.coat) == deck.card_count(horse.look.coat) - 1
  })
}

test "with no forced dapple and no dead end, the coach plays just as Otto would" {
  set_time_limit(120s)
  seed = each(1..=4)
  var referee = Referee(deck.shuffled(seed)), rng = random.new(seed)
  while rng.choice(allowed_moves(referee.herds[0])) is some(move) {
    view = referee.view(0)
    advised = advised_move(view, :usual, none)
    if view.herd.size > 5 and not may_meet_a_dead_end(view) {
      expect advised == Rival.otto.choose(view)
    }

    expect advised_move(view, :usual, advised.keep) == advised
    referee.play(move)
  }
}

// The player has three bay 5s, and the others would all rather have a rare horse.
fn view_of(herd: Str) -> View {
  View { herd: named(herd), passed: [], stables: [named("bay 5, bay 5, bay 5", "Own"), [], [], []] }
}

test "from a herd of five, the coach leaves a horse for its forced dapple to perfect" {
  view = view_of("gold 3, gold 3, gold 3, gold 3, bay 4")
  expect Rival.otto.choose(view).dapple == 4
  expect advised_move(view, :usual, none).dapple != 4
}

test "the coach starts the team that a remembered horse would finish with its forced dapple" {
  remembered = named("gold 3, gold 3, pearl 1, gray 7", "Passed")
  view = View { ..view_of("gray 7, gray 8"), passed: [remembered] }
  expect Rival.otto.choose(view).keep == 0
  expect advised_move(view, :usual, none).keep == 1
}

test "once a horse is chosen, the coach finds the best dapple to go with it" {
  var view = view_of("black 0, gray 1, bay 5, chestnut 3")
  view.stables[1] = named("gray 1, gray 1", "Next")
  keep = each(0, 2, 3)
  expect advised_move(view, :usual, keep) == Move { keep, dapple: 1 }
}

// Why no horse could ever finish a team.
type DeadEnd = coat_used_up | coat_not_coming | too_many_dapples | dappled_by_gentle_rivals

// The player has this many horses, which have too many dapples to team up with any other here.
fn late_view(kept: Size, herd: Str, passed: Str) -> View {
  stable = List.filled_by(kept, at => named("gray {20 + 2 * at}", "Own{at}")[0])
  View { herd: named(herd), passed: [named(passed, "Passed")], stables: [stable, [], [], []] }
}

test "a horse that another could still join beats one that's a dead end, whatever the reason" {
  (live, dead) = each(("bay", "black"), ("black", "bay"))
  why = each(DeadEnd.all)
  live_at = each(0, 1)

  // The dead end looks the better start, and the rivals are expected to keep the live horse's mate.
  pair = if live_at == 0 { "{live} 0, {dead} 1" } else { "{dead} 1, {live} 0" }
  first = match why {
    :too_many_dapples => "{dead} 4"
    :dappled_by_gentle_rivals => "{dead} 1"
    else => "gray 9"
  }

  var view = late_view(
    if why is :coat_used_up { 8 } else { each(13, 17) },
    pair,
    "{first}, {live} 0, gray 9, gray 9, gray 9",
  )
  view.stables[0].push(named("{dead} 2", "Mate")[0])
  view.stables[2] = named("{live} 0, {live} 0", "Across")
  if why is :coat_used_up {
    view.stables[3] = named(List.filled(16, "{dead} 15").join(", "), "Last")
  }

  style: Style = if why is :dappled_by_gentle_rivals { :gentle } else { :usual }
  expect Rival.otto.choose(view).keep != live_at
  expect advised_move(view, style, none).keep == live_at
}

test "the coach's dapple doesn't set up a dead end either" {
  // The rivals will take the golds. A chestnut 5 would lack only a gray 5 for a rainbow, and a
  // black 11 only a black 12 for a parade, which is worth less.
  (gray, expected) = each(("gray 5", 4), ("gray 6", 5))
  var view = late_view(
    11,
    "gold 3, gold 3, gold 3, gold 3, chestnut 4, black 10",
    "{gray}, gray 9, gray 9, gray 9, gray 9",
  )
  view.stables[0].append(named("bay 5, black 5, black 13", "Mate"))
  expect advised_move(view, :usual, 0).dapple == expected
}
