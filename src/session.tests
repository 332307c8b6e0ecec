import ./deck
import ./drawn_games { both_keys, key, play_drawn_game }
import ./helpers { best_points, lines_too_wide, named }
import ./referee { Referee }

test "a move in three steps is the same as in one, whatever slips come between" {
  var direct = Session(deck.shuffled(3)), halting = Session(deck.shuffled(3))
  expected = direct.answer("c f")
  for line in [
    "", "z", "q", "a", "back", "rules", "c", "c", "k", "q", "teams", "memory", "e e", "3",
    "b", "b", "back", "", "c", "f", "a", "z", "q", "e e", "a k", "rules", "teams", "memory", "3",
    "advice", "plans",
  ] {
    _ = halting.answer(line)
    expect not halting.is_finished()
  }

  expect halting.answer("") == expected
  expect halting.game == direct.game
}

test "the rules that are shown give each team the points that it scores" {
  (title, team) = each(
    ("pair", "bay 2, bay 2"),
    ("troika", "bay 2, bay 2, bay 2"),
    ("four-in-hand", "bay 2, bay 2, bay 2, bay 2"),
    ("parade", "gray 1, gray 2, gray 3"),
    ("grand parade", "gray 1, gray 2, gray 3, gray 4"),
    ("rainbow", "bay 1, black 1, chestnut 1, gray 1"),
    ("rare", "pearl 0"),
    ("perfect rare", "gold 3"),
  )
  points = "{best_points(named(team))}"
  expect rules().contains("\n  {title.pad_end(12)}{points.pad_start(4)}  ")
}

test "the horses that are shown beside the letters are the ones that are kept and dappled" {
  var session = Session(deck.shuffled(7))
  expect session.opening().contains("g  Sorrel   chestnut 3")
  expect session.answer("g").contains("f  Chester  chestnut 1 > 2")
  expect session.answer("f") == """

    You're keeping Sorrel (chestnut 3), and dappling Chester (to chestnut 2).
    Press Enter to pass the herd, or type back.
    """
  expect session.answer("")
    .contains("You keep Sorrel (chestnut 3).\nYou dapple Chester (now chestnut 2).")
  expect session.game.painters[player].stable.map(horse => horse.name) == ["Sorrel"]
}

test "a whole game ends with each painter's best score, and the best of those wins" (seed: u32) {
  set_time_limit(120s)
  var text = ""
  ended = play_drawn_game(seed, :usual, (edit session, move) => {
    before = session.game.painters[player].herd
    text = session.answer(both_keys(move))
    expect session.game.painters[player].stable.has(before[move.keep])
    expect session.game.deck.all(horse => not text.contains("{horse.name} "))
  })

  scores = ended.game.painters.map(painter => best_points(painter.stable))
  top = scores.max() else panic("there are four scores")
  (_, some(last_line)) = text.cut_last('\n') else panic("the scores take many lines")
  expect last_line.ends_with(" with {top}.") or last_line == "You win with {top}!"
  for seat, name in ["You", "Mabel", "Otto", "Wren"] {
    expect ended.game.painters[seat].stable.size == 20
    expect text.contains("\n{name}: {scores[seat]} points\n")
    expect last_line.contains(name) == (scores[seat] == top)
  }
}

test "all game long, each rival plays from the herds that it passed and no others" {
  set_time_limit(120s)
  seed = each(1..=4)
  style = each(Style.all)
  var referee = Referee(deck.shuffled(seed), style)
  _ = play_drawn_game(seed, style, (edit session, move) => {
    _ = session.answer(both_keys(move))
    referee.play(move)
    for seat in 0..seats { expect session.game.view(seat) == referee.view(seat) }
  })
}

test "the rivals' moves don't depend on the player's move in the same turn" {
  var one = Session(deck.shuffled(5)), other = Session(deck.shuffled(5))
  _ = one.answer("a b")
  _ = other.answer("j c")
  expect every seat in 1..seats {
    one.game.painters[seat].passed == other.game.painters[seat].passed
  }
}

test "the player is told who keeps a horse that it dappled" {
  var session = Session(deck.shuffled(7))
  for _ in 0..8 { _ = session.answer("a b") }
  last = session.game.painters[player].herd[1]
  line = session.answer("a b").lines().first_where(it => it.starts_with("Mabel keeps {last.name} "))
  expect line is some(news) and news.ends_with(". It wears your dapple.")
}

test "a rival plays the same whatever is in a herd that hasn't reached it" {
  cards = deck.shuffled(each(1, 2, 3))

  // The player's herd keeps just one of its horses, and trades the rest with the undealt cards.
  var other_cards = copy cards
  for at in 1..10 { other_cards.swap(at, 40 + at) }
  var one = Session(cards), other = Session(other_cards)
  keep_then_pass(edit one, cards[0])
  keep_then_pass(edit other, cards[0])

  // After two turns, only Mabel has held that herd.
  expect one.game.painters[1].passed != other.game.painters[1].passed
  expect every seat in 2..seats {
    one.game.painters[seat].passed == other.game.painters[seat].passed
  }
}

// Keeps this horse on the first turn, and the first one that's offered on the second.
fn keep_then_pass(edit session: Session, horse: Horse) {
  keep = session.game.painters[player].herd.find(horse) else panic("the player was dealt it")
  _ = session.answer("{key(keep)} {key((keep + 1) % 10)}")
  _ = session.answer("a b")
}

test "b, meant as back, doesn't play a move" {
  var session = Session(deck.shuffled(7))
  _ = session.answer("c")
  _ = session.answer("b")
  expect session.game.painters[player].stable.is_empty()
}

test "with two horses left, one letter doesn't play a move" {
  var session = Session(deck.shuffled(7))
  for _ in 0..8 { _ = session.answer("a b") }
  _ = session.answer("b")
  expect session.game.painters[player].stable.size == 8
}

test "the stables fit in 80 columns when everyone has many horses of one coat" {
  var session = Session(deck.shuffled(3))
  for _ in 0..18 { expect lines_too_wide(session.answer("a b")) == [] }
}
