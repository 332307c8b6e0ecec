// Finds the grouping of a stable into teams that scores the most.
import ./horses { Look }
import ./teams { Team, teams_with }

pub data Grouping { teams: List<Team> = [], points: Int = 0 }

// Returns the horses that are left once the team is formed, or none if some of its own are missing.
pub fn without_team(stable: [Look], team: Team) -> List<Look>? {
  var rest = copy stable
  for member in team.members() { rest.remove(try rest.find(member)) }
  rest
}

// The first horse either stays out of every team or joins one, so trying each choice misses
// nothing.
pub fn best_grouping(stable: [Look]) -> Grouping {
  first = stable.first() else return Grouping {}
  var best = best_grouping(stable[1..])
  for team in teams_with(first) {
    rest = without_team(stable, team) else continue
    others = best_grouping(rest)
    points = team.points() + others.points
    if points > best.points { best = Grouping { teams: [team] + others.teams, points } }
  }

  best
}
