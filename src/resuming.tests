import random
import ./deck
import ./moves { allowed_moves }
import ./rivals { Style }
import ./standings { player }

test "a game that's taken up after any move is the one that was left" {
  set_time_limit(120s)
  seed = each(1..=3)
  style = each(Style.all)
  cards = deck.shuffled(seed)
  var session = Session(cards, style), rng = random.new(seed)
  for _ in 0..17 {
    move = rng.choice(allowed_moves(session.game.painters[player].herd)) else panic("no herd")
    Move { keep, dapple: some(dapple) } = move else panic("the last horse is never asked about")
    for line in ["b", "a", "back", "{letter(keep)} {letter(dapple)}"] { _ = session.answer(line) }
    expect Session.resumed(cards, style, moves_of(letters_of(session.played))) == session
  }
}
