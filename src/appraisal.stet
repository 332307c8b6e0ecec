// How much a painter should want a horse. These are a rival's guesses, and never affect a score.
import ./game { herd_size, rounds }
import ./horses { Look }
import ./reach { Reach }
import ./scoring { best_grouping }
import ./teams { Team, teams_with }

// The odds of getting one particular horse grow by this much for each turn that's left, up to a
// limit, since every turn that's spent on one team is lost to the others.
const odds_per_turn = 0.04
const best_odds = 0.3

// Even a horse that's expected back may be taken or dappled on the way.
const odds_if_expected = 0.5

pub type Appraiser {
  stable: List<Look>,
  points: Int,
  expected: List<Look>,  // The horses that the painter expects to see again.
  reach: Reach,          // The horses that it hopes for.
  appraised: Map<Look, F64> = Map(),
}

pub fn Appraiser.new(
  stable: [Look],
  expected: [Look] = [],
  take reach: Reach = :unlimited,
) -> Appraiser {
  Appraiser { stable, points: best_grouping(stable).points, expected, reach }
}

// The points that the horse adds now, plus the best hope that it gives for later.
pub fn Appraiser.worth(edit self, look: Look) -> F64 {
  if @appraised.get(look) is some(known) { return known }
  with_horse = @stable + [look]
  points_now = best_grouping(with_horse).points
  var best_hope = 0.0
  for team in teams_with(look) {
    best_hope = max(best_hope, @hope(team, with_horse, points_now))
  }

  worth = F64(points_now - @points) + best_hope
  @appraised[look] = worth
  worth
}

// What completing the team would add to the stable, times the odds of getting its missing horses.
fn Appraiser.hope(self, team: Team, stable: [Look], points_now: Int) -> F64 {
  // There's no hope of a team that lacks a horse that's out of reach.
  claim every look: Look {
    if not @reach.has(look) and team.needs(look) > stable.count_of(look) { result == 0.0 }
  }

  var others = copy stable, missing = List<Look>()
  members = team.members()
  for done, member in members {
    invariant every look: Look {
      members[..done].count_of(look) + others.count_of(look)
        == stable.count_of(look) + missing.count_of(look)
    }

    if others.find(member) is some(at) { others.remove(at) } else { missing.push(member) }
  }

  turns_left = rounds * herd_size - stable.size
  if missing.is_empty() or missing.size > min(turns_left, 2) { return 0.0 }
  if not missing.all(look => @reach.has(look)) { return 0.0 }
  usual_odds = min(odds_per_turn * F64(turns_left), best_odds)
  var odds = 1.0, unclaimed = copy @expected
  for look in missing {
    if unclaimed.find(look) is some(at) {
      unclaimed.remove(at)
      odds *= odds_if_expected
    } else {
      odds *= usual_odds
    }
  }

  odds * F64(team.points() + best_grouping(others).points - points_now)
}

// Returns the position of the horse that the painter wants most.
pub fn Appraiser.favorite(edit self, herd: [Look]) -> Size {
  require not herd.is_empty()

  herd.find_max_by(look => @worth(look)) else panic("the herd isn't empty")
}

pub fn Appraiser.best_worth(edit self, herd: [Look]) -> F64 {
  if herd.is_empty() { 0.0 } else { @worth(herd[@favorite(herd)]) }
}
