// The table: who holds which horses, and what each painter is allowed to know.
part game_lemmas

import ./horses { Coat, Horse, copies_of, dapples_on }
import ./moves { Move }

pub const seats = 4
pub const rounds = 2
pub const herd_size = 10

pub type Seat = Int where 0 <= it < seats

pub data Painter {
  herd: List<Horse> = [],
  stable: List<Horse> = [],
  passed: List<List<Horse>> = [],  // The herds that it handed on this round, oldest first.
  painted: List<Text> = [],  // The horse's name, for each dapple that it has painted in this game.
}

pub type Game {
  pub readonly painters: [Painter; seats],
  pub readonly round: Size,  // Counts from 1.
  pub readonly deck: List<Horse>,
  pub readonly printed: List<Horse>,  // All the cards, as they were before the first deal.
}
  claim @deck.size == (rounds - @round) * seats * herd_size

  // Nobody is ever a turn ahead or behind.
  claim every painter in @painters {
    painter.herd.size == @painters[0].herd.size
      and painter.stable.size + painter.herd.size == @round * herd_size
  }

  // A herd never grows beyond the size that it was dealt at.
  claim @painters[0].herd.size <= herd_size

  // No horse is ever lost or copied, and none changes its coat.
  claim every name: Text, coat: Coat {
    copies_of(name, coat, @printed)
      == copies_of(name, coat, @deck)
        + @painters[0].copies(name, coat)
        + @painters[1].copies(name, coat)
        + @painters[2].copies(name, coat)
        + @painters[3].copies(name, coat)
  }

  // Wherever a horse is, it has the dapples that were printed on it and those painted on it since.
  claim every name: Text {
    dapples_on(name, @printed)
      == dapples_on(name, @deck)
        + @painters[0].dapple_balance(name)
        + @painters[1].dapple_balance(name)
        + @painters[2].dapple_balance(name)
        + @painters[3].dapple_balance(name)
  }

  claim every method { @printed == old @printed }

spec fn Painter.copies(self, name: Text, coat: Coat) -> Int {
  copies_of(name, coat, @herd) + copies_of(name, coat, @stable)
}

// The dapples that it holds on horses of this name, less those that it has painted on them.
spec fn Painter.dapple_balance(self, name: Text) -> Int {
  dapples_on(name, @herd) + dapples_on(name, @stable) - @painted.count_of(name)
}

// All that one painter knows.
pub data View {
  herd: List<Horse>,
  passed: List<List<Horse>>,
  stables: [List<Horse>; seats],  // Its own, and then the others in the order that they get a herd.
}

pub fn Game.new(deck: [Horse]) -> Game {
  require deck.size == rounds * seats * herd_size

  claim result.printed == deck, result.painters.all(painter => painter.painted.is_empty())

  var game = Game {
    painters: [Painter {}, Painter {}, Painter {}, Painter {}],
    round: 0,
    deck,
    printed: deck,
  }

  game.deal()
  game
}

pub fn Game.is_round_over(self) -> Bool {
  claim result == every painter in @painters { painter.herd.is_empty() }

  @painters[0].herd.is_empty()  // The herds are all the same size.
}

pub fn Game.is_over(self) -> Bool {
  claim result == every painter in @painters { painter.stable.size == 20 }

  @is_round_over() and @deck.is_empty()
}

// Starts the next round.
pub fn Game.deal(edit self) {
  require @is_round_over(), @deck.size >= seats * herd_size

  claim @deck == (old @deck)[seats * herd_size..], @round == old @round + 1
  claim every seat, painter in @painters {
    is_permutation(painter.herd, (old @deck)[seat * herd_size..(seat + 1) * herd_size])
      and painter.stable == (old @painters)[seat].stable
      and painter.painted == (old @painters)[seat].painted
      and painter.passed.is_empty()
  }

  prove @deck == @deck[0..10] + @deck[10..20] + @deck[20..30] + @deck[30..40] + @deck[40..]
  @painters = [@dealt_to(0), @dealt_to(1), @dealt_to(2), @dealt_to(3)]
  @deck.remove_range(0, seats * herd_size)
  @round += 1
}

// A herd is dealt in order of coats, which makes it easier to read.
fn Game.dealt_to(self, seat: Seat) -> Painter {
  require @deck.size >= seats * herd_size

  spec dealt = @deck[seat * herd_size..(seat + 1) * herd_size]
  claim every name: Text, coat: Coat {
    copies_of(name, coat, result.herd) == copies_of(name, coat, dealt)
  }

  claim every name: Text { dapples_on(name, result.herd) == dapples_on(name, dealt) }

  cards = @deck[seat * herd_size..(seat + 1) * herd_size]
  Painter { ..@painters[seat], herd: cards.sorted_by(horse => horse.look.sort_key()), passed: [] }
}

// Returns who holds this seat's herd after so many passes. Each round reverses the direction.
pub fn Game.seat_after(self, seat: Seat, passes: Seat) -> Seat {
  // Nobody gets a herd twice before it has been all the way around.
  claim (result == seat) == (passes == 0)
  claim if @round == 1 { result == (seat + passes) % seats }
  claim if @round == 2 { seat == (result + passes) % seats }

  (if @round % 2 == 1 { seat + passes } else { seat + seats - passes }) % seats
}

pub fn Game.view(self, seat: Seat) -> View {
  claim result.herd == @painters[seat].herd, result.passed == @painters[seat].passed
  claim every passes, stable in result.stables {
    stable == @painters[@seat_after(seat, passes)].stable
  }

  painter = @painters[seat]
  stables = [
    painter.stable,
    @painters[@seat_after(seat, 1)].stable,
    @painters[@seat_after(seat, 2)].stable,
    @painters[@seat_after(seat, 3)].stable,
  ]
  View { herd: painter.herd, passed: painter.passed, stables }
}

// The painter's record gains the dapple of this move, and no other.
pub spec fn was_painted(move: Move, before: Painter, after: Painter) -> Bool {
  at = move.dapple else return after.painted == before.painted
  at < before.herd.size and after.painted == before.painted + [before.herd[at].name]
}

// Between these two states of the table, the painter in this seat made this move. It has the horse
// that it kept, its neighbor has the rest, and that herd is all that it adds to its memory.
pub spec fn was_played(move: Move, seat: Seat, before: Game, after: Game) -> Bool {
  painter = before.painters[seat]
  handed_on = after.painters[before.seat_after(seat, 1)].herd
  move.is_allowed(painter.herd)
    and after.painters[seat].stable == painter.stable + [painter.herd[move.keep]]
    and move.leaves(painter.herd, handed_on)
    and after.painters[seat].passed == painter.passed + [handed_on]
    and was_painted(move, painter, after.painters[seat])
}

// Plays one turn, in which everyone moves at once.
pub fn Game.play(edit self, moves: [Move; seats]) {
  require every seat, move in moves { move.is_allowed(@painters[seat].herd) }

  claim every seat, move in moves { was_played(move, seat, old self, self) }
  claim @deck == old @deck, @round == old @round

  @painters = [
    @after_turn(0, moves),
    @after_turn(1, moves),
    @after_turn(2, moves),
    @after_turn(3, moves),
  ]
}

fn Game.after_turn(self, seat: Seat, moves: [Move; seats]) -> Painter {
  spec was = @painters[seat]
  spec handed_on = moves[seat].hand_on(was.herd)
  claim every name: Text, coat: Coat {
    result.copies(name, coat)
      == was.copies(name, coat)
        + copies_of(name, coat, result.herd)
        - copies_of(name, coat, handed_on)
  }

  claim every name: Text {
    result.dapple_balance(name)
      == was.dapple_balance(name) + dapples_on(name, result.herd) - dapples_on(name, handed_on)
  }

  painter = @painters[seat]
  giver = @seat_after(seat, seats - 1)
  Painter {
    herd: moves[giver].hand_on(@painters[giver].herd),
    stable: painter.stable + [painter.herd[moves[seat].keep]],
    passed: painter.passed + [moves[seat].hand_on(painter.herd)],
    painted: painter.painted + moves[seat].painted_names(painter.herd),
  }
}
