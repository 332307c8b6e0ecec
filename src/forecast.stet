// Predicts which horses will come back around the table, from what one painter knows.
import ./appraisal { Appraiser }
import ./game { View, seats }
import ./horses { Horse, Look, looks_of }

// One painter's guess at the tastes of the other three, in the order that they get its herds.
pub type Forecast {
  others: List<Appraiser>,
  counts_forced_dapple: Bool,  // Only the coach does. The rivals overlook it.
}

pub fn Forecast.new(view: View, counts_forced_dapple: Bool = false) -> Forecast {
  others = view.stables[1..].map(stable => Appraiser(looks_of(stable)))
  Forecast { others, counts_forced_dapple }
}

// The worth to the neighbor of the best horse that it could take from this herd.
pub fn Forecast.neighbor_gain(edit self, herd: [Look]) -> F64 { @others[0].best_worth(herd) }

// What's left of a herd once each painter who has yet to hold it has taken a favorite. The
// dapples that they'd choose aren't guessed at.
pub fn Forecast.survivors(edit self, herd: [Look], already_picked: Size = 0) -> List<Look> {
  var rest = copy herd
  for edit other in @others[already_picked..] {
    if not rest.is_empty() { rest.remove(other.favorite(rest)) }
  }

  // A horse that comes back alone was last in a herd of two, where it had to take the dapple.
  if @counts_forced_dapple and rest.size == 1 { rest[0] = rest[0].dappled() }
  rest
}

// The horses that should come back from the remembered herds that are still going around.
pub fn Forecast.expected_back(edit self, view: View) -> List<Look> {
  var expected = List<Look>()
  for already_picked, herd in view.passed.last_items(seats - 1).reversed() {
    expected.append(@survivors(looks_of(not_yet_kept(herd, view)), already_picked))
  }

  expected
}

// Stables are face up, so a painter can cross off each remembered horse that turns up in one.
pub fn not_yet_kept(herd: [Horse], view: View) -> List<Horse> {
  herd.filter(horse => not view.stables.any(stable => stable.any(kept => kept.name == horse.name)))
}
