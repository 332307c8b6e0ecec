// Predicts which horses will come back around the table, from what one painter knows.
import ./appraisal { Appraiser }
import ./game { View, seats }
import ./horses { Look, looks_of }
import ./outlook { Outlook }
import ./returning { PassedHerd, returning_herds }

// One painter's guess at the tastes of the other three, in the order that they get its herds.
pub type Forecast { others: List<Appraiser> }

pub fn Forecast.new(view: View) -> Forecast {
  Forecast { others: view.stables[1..].map(stable => Appraiser(looks_of(stable))) }
}

// The worth to the neighbor of the best horse that it could take from this herd.
pub fn Forecast.neighbor_gain(edit self, herd: [Look]) -> F64 { @others[0].best_worth(herd) }

// What's left of a herd once each painter who has yet to hold it has taken a favorite. The dapples
// that they'd choose aren't guessed at.
pub fn Forecast.survivors(edit self, herd: PassedHerd, outlook: Outlook) -> List<Look> {
  var left = List.filled_by(herd.horses.size, at => Size(at))
  for edit other in @others[seats - 1 - herd.picks_left..] {
    if left.is_empty() { break }
    left.remove(other.favorite(left.map(at => herd.horses[at].look)))
  }

  left.map(at => outlook.look_on_return(herd, at))
}

// The horses that should come back from the remembered herds that are still going around.
pub fn Forecast.expected_back(edit self, view: View, outlook: Outlook) -> List<Look> {
  returning_herds(view).flat_map(herd => @survivors(herd, outlook))
}
