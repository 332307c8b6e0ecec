// What follows from the rules of the table.
part of game

// Nobody peeks: two games that differ only in the deck, or in the herds that other painters hold or
// have held, look exactly the same from this seat.
pub proof fn view_hides_other_herds(one: Game, other: Game, seat: Seat) {
  require one.round == other.round, one.painters[seat] == other.painters[seat]
  require every at in 0..seats { one.painters[at].stable == other.painters[at].stable }

  claim one.view(seat) == other.view(seat)
}

// A horse in a stable is scored with its printed dapples and each one that anybody painted on it.
pub proof fn dapples_stay(game: Game, seat: Seat, horse: Horse, card: Horse) {
  require game.painters[seat].stable.has(horse), game.printed.has(card), card.name == horse.name
  require game.printed.count(other => other.name == card.name) == 1

  claim horse.look.coat == card.look.coat
  claim horse.look.dapples
    == card.look.dapples + game.painters.sum(painter => painter.painted.count_of(horse.name))

  name = card.name
  painters = game.painters
  everywhere = game.deck
    + painters[0].herd
    + painters[0].stable
    + painters[1].herd
    + painters[1].stable
    + painters[2].herd
    + painters[2].stable
    + painters[3].herd
    + painters[3].stable
  prove every coat: Coat {
    copies_of(name, coat, game.printed) == if coat == card.look.coat { 1 } else { 0 }
  }

  prove dapples_on(name, game.printed) == card.look.dapples
  prove every coat: Coat {
    copies_of(name, coat, everywhere) == copies_of(name, coat, game.printed)
  }

  prove everywhere.has(horse)
  prove horse.look.coat == card.look.coat
  dapples_of_only(horse, everywhere)
  prove painters.sum(painter => painter.painted.count_of(name))
    == painters[0].painted.count_of(name)
      + painters[1].painted.count_of(name)
      + painters[2].painted.count_of(name)
      + painters[3].painted.count_of(name)
}

proof fn dapples_of_only(horse: Horse, horses: [Horse]) {
  require horses.has(horse)
  require every coat: Coat {
    copies_of(horse.name, coat, horses) <= if coat == horse.look.coat { 1 } else { 0 }
  }

  claim dapples_on(horse.name, horses) == horse.look.dapples

  at = horses.find(horse) else return
  others = horses.without(at)
  prove every other in others { other.name != horse.name } by {
    prove copies_of(horse.name, other.look.coat, others) == 0
  }
}
