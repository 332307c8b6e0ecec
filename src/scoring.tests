import random
import ./helpers { look, looks, model_team_points }
import ./horses { Coat }

fn score_of(stable: Str) -> Int { best_grouping(looks(stable)).points }

test score_of {
  ""                                         => 0
  "bay 0, gray 1, bay 2"                     => 0
  "bay 2, bay 2"                             => 4
  "bay 2, bay 2, bay 2"                      => 9
  "bay 2, bay 2, bay 2, bay 2"               => 15
  "bay 2, bay 2, bay 2, bay 2, bay 2, bay 2" => 19
  "gray 3, gray 1, gray 2"                   => 7
  "gray 0, gray 1, gray 2, gray 3"           => 12
  "gray 0, gray 1, bay 2"                    => 0
  "bay 1, black 1, chestnut 1, gray 1"       => 10
  "bay 1, black 1, chestnut 1, gold 1"       => 2
  "pearl 1, gold 3"                          => 12
  "pearl 1, pearl 1"                         => 12
  "gold 0, gold 0, gold 0"                   => 9
}

test "a horse that two teams want scores in only one" {
  expect best_grouping(looks("bay 1, bay 2, bay 3, bay 3"))
    == Grouping { teams: [:parade(look("bay 1"))], points: 7 }
}

test "the richest team is passed over when smaller ones make more" {
  expect score_of("bay 0, bay 1, bay 2, bay 3, bay 4, bay 5") == 14
  expect score_of("bay 1, bay 1, black 1, black 1, gray 1, gray 1, chestnut 1") == 12
}

// Tries every way to split the horses into groups.
fn model_score(stable: [Look]) -> Int {
  first = stable.first() else return 0
  var best = 0
  for choice in 0..(1 << (stable.size - 1)) {
    var team: List<Look> = [first], rest = List<Look>()
    for at, horse in stable[1..] {
      if ((choice >> at) & 1) == 1 { team.push(horse) } else { rest.push(horse) }
    }

    best = max(best, model_team_points(team) + model_score(rest))
  }

  best
}

// Few kinds of horse are drawn, so that teams often compete for them.
test "the score is the best of every way to split the stable" (seed: u32) {
  var rng = random.new(seed)
  coats = rng.sample(Coat.all, rng.between(1, 6))
  most_dapples = rng.below(5)
  stable = List.filled_by(rng.between(4, 8), _ => Look {
    coat: coats[rng.below(coats.size)],
    dapples: rng.between(0, most_dapples),
  })

  best = best_grouping(stable)
  expect best.points == model_score(stable)
  expect best.points == best.teams.sum(team => model_team_points(team.members()))
  used = best.teams.flat_map(team => team.members())
  expect used.all(horse => used.count(it => it == horse) <= stable.count(it => it == horse))
}

test "a full stable in which every horse could join many teams" {
  stable = List.filled_by(20, at => Look { coat: :bay, dapples: at % 5 })
  expect best_grouping(stable).points == 75
}

test "a horse adds only what the regrouped stable gains" {
  stable = looks("bay 1, bay 2, bay 2")
  expect points_added(stable, look("bay 2")) == 5
  expect points_added(stable, look("bay 3")) == 3
  expect points_added(stable, look("gray 2")) == 0
}
