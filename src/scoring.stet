// Finds the grouping of a stable into teams that scores the most.
import ./horses { Horse, Look, looks_of }
import ./teams { Team, teams_with }

pub data Grouping { teams: List<Team> = [], points: Int = 0 }

// The stable has enough horses of each look to form all of these teams at once, so none has to
// serve in two.
pub spec fn is_legal(teams: [Team], stable: [Look]) -> Bool {
  every look: Look { teams.sum(team => team.needs(look)) <= stable.count_of(look) }
}

pub spec fn total_points(teams: [Team]) -> Int { teams.sum(team => team.points()) }

// Returns the horses that are left once the team is formed, or none if some of its own are missing.
pub fn without_team(stable: [Look], team: Team) -> List<Look>? {
  claim if result is some(rest) {
    every look: Look {
      rest.count_of(look) == stable.count_of(look) - team.needs(look)
    }
  }

  claim if result is none {
    any look: Look { stable.count_of(look) < team.needs(look) }
  }

  var rest = copy stable
  members = team.members()
  for at, member in members {
    invariant every look: Look {
      rest.count_of(look) == stable.count_of(look) - members[..at].count_of(look)
    }

    rest.remove(try rest.find(member))
  }

  rest
}

spec fn is_best(grouping: Grouping, stable: [Look]) -> Bool {
  is_legal(grouping.teams, stable)
    and grouping.points == total_points(grouping.teams)
    and every other: [Team] {
      if is_legal(other, stable) { total_points(other) <= grouping.points }
    }
}

pub fn best_grouping(stable: [Look]) -> Grouping {
  claim is_legal(result.teams, stable)
  claim result.points == total_points(result.teams)
  claim every other: [Team] {
    if is_legal(other, stable) { total_points(other) <= result.points }
  }

  // In sorted order, different choices mostly leave the same horses over, which are solved once.
  var search = Search {}
  search.solve(stable.sorted_by(look => look.sort_key()))
}

pub fn score(stable: [Horse]) -> Int {
  spec looks = stable.map(horse => horse.look)
  claim any teams: [Team] { is_legal(teams, looks) and total_points(teams) == result }
  claim every teams: [Team] {
    if is_legal(teams, looks) { total_points(teams) <= result }
  }

  best_grouping(looks_of(stable)).points
}

// How much the stable's score would rise with one more horse.
pub fn points_added(stable: [Look], look: Look) -> Int {
  claim if is_loner(look, stable) { result == points_alone(look) }

  before = best_grouping(stable)
  after = best_grouping(stable + [look])
  prove if is_loner(look, stable) { after.points == before.points + points_alone(look) } by {
    loner_scores_alone(stable, look, before, after)
  }

  after.points - before.points
}

type Search { solved: Map<List<Look>, Grouping> = Map() }
  claim every stable, grouping in @solved { is_best(grouping, stable) }

// The first horse either stays out of every team or joins one, so trying each choice misses
// nothing.
fn Search.solve(edit self, stable: [Look]) -> Grouping {
  claim is_best(result, stable)

  if @solved.get(stable) is some(known) { return known }
  first = stable.first() else {
    prove every other: [Team] {
      if is_legal(other, stable) { other.is_empty() }
    } by {
      no_horses_no_teams(other, stable)
    }

    return Grouping {}
  }

  var best = @solve(stable[1..])
  candidates = teams_with(first)
  prove every other: [Team] {
    if is_legal(other, stable) and other.all(team => not candidates.has(team)) {
      is_legal(other, stable[1..])
    }
  } by {
    first_stays_out(other, stable)
  }

  for at, team in candidates {
    invariant is_legal(best.teams, stable), best.points == total_points(best.teams)
    invariant every other: [Team] {
      if is_legal(other, stable) and other.all(each => not candidates[at..].has(each)) {
        total_points(other) <= best.points
      }
    }

    rest = without_team(stable, team) else {
      prove every other: [Team] {
        if is_legal(other, stable) { not other.has(team) }
      } by {
        each_team_fits(other, stable, team)
      }

      continue
    }

    others = @solve(rest)
    points = team.points() + others.points
    prove every other: [Team] {
      if is_legal(other, stable) and other.has(team) { total_points(other) <= points }
    } by {
      team_comes_out(other, stable, team, rest)
    }

    if points > best.points { best = Grouping { teams: [team] + others.teams, points } }
  }

  @solved[stable] = best
  best
}

proof fn each_team_fits(teams: [Team], stable: [Look], team: Team) {
  require is_legal(teams, stable)
  claim if teams.has(team) {
    every look: Look { team.needs(look) <= stable.count_of(look) }
  }
}

proof fn no_horses_no_teams(teams: [Team], stable: [Look]) {
  require is_legal(teams, stable), stable.is_empty()
  claim teams.is_empty()

  if teams.first() is some(team) { prove team.needs(team.leader()) > 0 }
}

proof fn first_stays_out(teams: [Team], stable: [Look]) {
  require is_legal(teams, stable), stable.size > 0, teams.all(team => team.needs(stable[0]) == 0)
  claim is_legal(teams, stable[1..])
}

spec fn other_teams(teams: [Team], team: Team) -> [Team] {
  if teams.find(team) is some(at) { teams.without(at) } else { teams }
}

// Taking one team out of a legal grouping leaves a legal grouping of the other horses.
proof fn team_comes_out(teams: [Team], stable: [Look], team: Team, rest: [Look]) {
  require is_legal(teams, stable), teams.has(team)
  require every look: Look {
    rest.count_of(look) == stable.count_of(look) - team.needs(look)
  }

  claim is_legal(other_teams(teams, team), rest)
  claim total_points(teams) == team.points() + total_points(other_teams(teams, team))
}

spec fn points_alone(look: Look) -> Int {
  if look.coat.is_rare() { Team.solo(look).points() } else { 0 }
}

// The horse has at least two more dapples than any other, so it can only score by itself.
pub spec fn is_loner(look: Look, stable: [Look]) -> Bool {
  look.dapples < Size.largest() and every other in stable { other.dapples + 1 < look.dapples }
}

proof fn loner_scores_alone(stable: [Look], look: Look, before: Grouping, after: Grouping) {
  require is_loner(look, stable), is_best(before, stable), is_best(after, stable + [look])
  require stable.size < Size.max_items()

  claim after.points == before.points + points_alone(look)

  // A rare horse can always be added to the best grouping as a team of its own.
  if look.coat.is_rare() {
    no_more_teams_than_horses(before.teams, stable)
    teams = [Team.solo(look)] + before.teams
    prove total_points(teams) == before.points + points_alone(look)
  }

  // And that's the only team that it can be in, so taking it out costs no more.
  if after.teams.first_where(team => team.needs(look) > 0) is some(team) {
    loner_is_solo(stable, look, team)
    team_comes_out(after.teams, stable + [look], team, stable)
  }
}

proof fn no_more_teams_than_horses(teams: [Team], stable: [Look]) {
  require is_legal(teams, stable)

  claim teams.size <= stable.size

  team = teams.first() else return
  at = stable.find(team.leader()) else return
  no_more_teams_than_horses(teams[1..], stable.without(at))
}

proof fn loner_is_solo(stable: [Look], look: Look, team: Team) {
  require is_loner(look, stable), team.needs(look) > 0
  require every other: Look { team.needs(other) <= (stable + [look]).count_of(other) }

  claim team is :solo(own) and own == look

  prove if look.dapples > 0 { team.needs(Look { ..look, dapples: look.dapples - 1 }) == 0 }
  prove team.needs(look.dappled()) == 0
  prove team.needs(Look { ..look, coat: if look.coat is :bay { :gray } else { :bay } }) == 0
}
