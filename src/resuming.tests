import ./deck
import ./drawn_games { both_keys, play_drawn_game }

test "a game that's taken up after any move is the one that was left" {
  set_time_limit(120s)
  seed = each(1..=3)
  style = each(Style.all)
  cards = deck.shuffled(seed)
  _ = play_drawn_game(seed, style, (edit session, move) => {
    for line in ["b", "a", "back", both_keys(move)] { _ = session.answer(line) }
    if session.game.is_over() { return }
    expect Session.resumed(cards, style, moves_of(letters_of(session.played))) == session
  })
}

test "the options stay on one line, which only loses its indent if it wouldn't fit" {
  (seed, style, start) = each(
    (Int.min_value(), Style.usual, "  --seed -9223372036854775808"),
    (Int.max_value(), Style.gentle, "  --seed 9223372036854775807 --gentle"),
    (Int.min_value(), Style.gentle, "--seed -9223372036854775808 --gentle"),
  )
  expect instructions(seed, style, List.filled(17, Move { keep: 0, dapple: 1 }))
    == "To go on from here, start it with these options:\n{start} --moves {"ab".repeat(17)}"
}
