// The teams that score, and what each is worth.
import ./horses { Coat, Look }

type RareLook = Look where it.coat.is_rare()

pub type Team =
  | solo(RareLook)             // one horse with a rare coat
  | pair(Look)                 // two horses that look the same
  | troika(Look)               // three
  | four_in_hand(Look)         // four
  | parade(first: Look)        // three of one coat, whose dapples count up from the first's
  | grand_parade(first: Look)  // four
  | rainbow(dapples: Size)     // one of each common coat, all with this many dapples

pub fn Team.points(self) -> Int {
  claim result > 0

  match self {
    :solo(look) => if look.is_perfect() { 6 } else { 2 }
    :pair(_) => 4
    :troika(_) => 9
    :four_in_hand(_) => 15
    :parade(_) => 7
    :grand_parade(_) => 12
    :rainbow(_) => 10
  }
}

// How many horses with this look the team is made of. The claims about scoring rest on this.
pub spec fn Team.needs(self, look: Look) -> Int {
  claim result >= 0

  match self {
    :solo(own) => if look == own { 1 } else { 0 }
    :pair(own) => if look == own { 2 } else { 0 }
    :troika(own) => if look == own { 3 } else { 0 }
    :four_in_hand(own) => if look == own { 4 } else { 0 }
    :parade(first) => if look.coat == first.coat and 0 <= look.dapples - first.dapples < 3 {
      1
    } else {
      0
    }
    :grand_parade(first) => if look.coat == first.coat and 0 <= look.dapples - first.dapples < 4 {
      1
    } else {
      0
    }
    :rainbow(dapples) => if look.dapples == dapples and not look.coat.is_rare() { 1 } else { 0 }
  }
}

// One horse that the team needs, which shows that no team is empty.
pub spec fn Team.leader(self) -> Look {
  match self {
    :solo(look) => look
    :pair(look) | :troika(look) | :four_in_hand(look) | :parade(look) | :grand_parade(look) => look
    :rainbow(dapples) => Look { coat: :bay, dapples }
  }
}

pub fn Team.members(self) -> List<Look> {
  claim every look: Look { result.count_of(look) == @needs(look) }

  match self {
    :solo(look) => [look]
    :pair(look) => [look, look]
    :troika(look) => [look, look, look]
    :four_in_hand(look) => [look, look, look, look]
    :parade(first) => [first, first.dappled(), first.dappled().dappled()]
    :grand_parade(first) => {
      third = first.dappled().dappled()
      [first, first.dappled(), third, third.dappled()]
    }
    :rainbow(dapples) => [
      Look { coat: :bay, dapples },
      Look { coat: :black, dapples },
      Look { coat: :chestnut, dapples },
      Look { coat: :gray, dapples },
    ]
  }
}

// Lists every team that a horse with this look could belong to.
pub fn teams_with(look: Look) -> List<Team> {
  claim every team: Team { result.has(team) == (team.needs(look) > 0) }

  var teams: List<Team> = [:four_in_hand(look), :troika(look), :pair(look)]
  teams.push(if look.coat.is_rare() { :solo(look) } else { :rainbow(look.dapples) })
  for place in 0..=min(look.dapples, 3) {
    first = Look { coat: look.coat, dapples: look.dapples - place }
    teams.push(:grand_parade(first))
    if place < 3 { teams.push(:parade(first)) }
  }

  teams
}
