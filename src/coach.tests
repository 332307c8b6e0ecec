import random
import ./deck
import ./helpers { several, view_of }
import ./referee { Referee }

// Gold 0 is always out of reach too, but it sways no move of the games below.
fn may_meet_a_dead_end(view: View) -> Bool {
  stabled = view.stables.flat_map(stable => copy stable)
  view.stables[0].size >= 13 or view.herd.any(horse => {
    stabled.count(it => it.look.coat == horse.look.coat) == deck.card_count(horse.look.coat) - 1
  })
}

test "with no forced dapple and no dead end, the coach plays just as Otto would" {
  set_time_limit(120s)
  seed = each(1..=4)
  var referee = Referee(deck.shuffled(seed)), rng = random.new(seed)
  while rng.choice(allowed_moves(referee.herds[0])) is some(move) {
    view = referee.view(0)
    advised = advised_move(view, :usual, none)
    if view.herd.size > 5 and not may_meet_a_dead_end(view) {
      expect advised == Rival.otto.choose(view)
    }

    expect advised_move(view, :usual, advised.keep) == advised
    referee.play(move)
  }
}

// The player has these, and the others would all rather have a rare horse.
const troika = "bay 5, bay 5, bay 5"

test "from a herd of five, the coach leaves a horse for its forced dapple to perfect" {
  view = view_of("gold 3, gold 3, gold 3, gold 3, bay 4", own: troika)
  expect Rival.otto.choose(view).dapple == 4
  expect advised_move(view, :usual, none).dapple != 4
}

test "the coach starts the team that a remembered horse would finish with its forced dapple" {
  view = view_of("gray 7, gray 8", own: troika, passed: "gold 3, gold 3, pearl 1, gray 7")
  expect Rival.otto.choose(view).keep == 0
  expect advised_move(view, :usual, none).keep == 1
}

test "once a horse is chosen, the coach finds the best dapple to go with it" {
  view = view_of("black 0, gray 1, bay 5, chestnut 3", own: troika, next: "gray 1, gray 1")
  keep = each(0, 2, 3)
  expect advised_move(view, :usual, keep) == Move { keep, dapple: 1 }
}

// Why no horse could ever finish a team.
type DeadEnd = coat_used_up | coat_not_coming | too_many_dapples | dappled_by_gentle_rivals

// This many horses, which have too many dapples to team up with any other here.
fn loners(count: Size) -> Text { List.filled_by(count, at => "gray {20 + 2 * at}").join(", ") }

test "a horse that another could still join beats one that's a dead end, whatever the reason" {
  (live, dead) = each(("bay", "black"), ("black", "bay"))
  why = each(DeadEnd.all)
  live_at = each(0, 1)

  // The dead end looks the better start, and the rivals are expected to keep the live horse's mate.
  pair = if live_at == 0 { "{live} 0, {dead} 1" } else { "{dead} 1, {live} 0" }
  first = match why {
    :too_many_dapples => "{dead} 4"
    :dappled_by_gentle_rivals => "{dead} 1"
    else => "gray 9"
  }

  kept = if why is :coat_used_up { 8 } else { each(13, 17) }
  view = view_of(
    pair,
    own: "{loners(kept)}, {dead} 2",
    across: "{live} 0, {live} 0",
    last: if why is :coat_used_up { several(16, "{dead} 15") } else { "" },
    passed: "{first}, {live} 0, gray 9, gray 9, gray 9",
  )
  style: Style = if why is :dappled_by_gentle_rivals { :gentle } else { :usual }
  expect Rival.otto.choose(view).keep != live_at
  expect advised_move(view, style, none).keep == live_at
}

test "the coach's dapple doesn't set up a dead end either" {
  // The rivals will take the golds. A chestnut 5 would lack only a gray 5 for a rainbow, and a
  // black 11 only a black 12 for a parade, which is worth less.
  (gray, expected) = each(("gray 5", 4), ("gray 6", 5))
  view = view_of(
    "gold 3, gold 3, gold 3, gold 3, chestnut 4, black 10",
    own: "{loners(11)}, bay 5, black 5, black 13",
    passed: "{gray}, gray 9, gray 9, gray 9, gray 9",
  )
  expect advised_move(view, :usual, 0).dapple == expected
}
