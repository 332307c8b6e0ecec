// Predicts which horses will come back around the table, from what one painter knows.
import ./appraisal { Appraiser }
import ./game { View, seats }
import ./horses { Look, looks_of }
import ./reach { Reach }
import ./returning { PassedHerd, as_returned, returning_herds }
import ./styles { Style }

// One painter's guess at the tastes of the other three, in the order that they get its herds.
pub type Forecast {
  others: List<Appraiser>,
  coaching_against: Style?,  // It's none for a rival, which overlooks what the coach works out.
}

pub fn Forecast.new(view: View, coaching_against: Style? = none) -> Forecast {
  others = view.stables[1..].map(stable => Appraiser(looks_of(stable)))
  Forecast { others, coaching_against }
}

// The horses to hope for after keeping the one at this position. A rival rules out none.
pub fn Forecast.reach(self, view: View, keep: Size) -> Reach? {
  Reach(view, try @coaching_against, keep)
}

// The worth to the neighbor of the best horse that it could take from this herd.
pub fn Forecast.neighbor_gain(edit self, herd: [Look]) -> F64 { @others[0].best_worth(herd) }

// What's left of a herd once each painter who has yet to hold it has taken a favorite. The
// dapples that they'd choose aren't guessed at, but the coach counts those that are sure.
pub fn Forecast.survivors(edit self, herd: PassedHerd) -> List<Look> {
  var rest = looks_of(herd.horses), positions = List.filled_by(rest.size, at => Size(at))
  for edit other in @others[seats - 1 - herd.picks_left..] {
    if rest.is_empty() { break }
    taken = other.favorite(rest)
    rest.remove(taken)
    positions.remove(taken)
  }

  style = @coaching_against else return rest
  positions.map(at => as_returned(herd, at, style).look)
}

// The horses that should come back from the remembered herds that are still going around.
pub fn Forecast.expected_back(edit self, view: View) -> List<Look> {
  returning_herds(view).flat_map(herd => @survivors(herd))
}
