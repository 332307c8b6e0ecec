import ./helpers { look, looks }

test "a rare horse is worth more with just the right dapples" {
  expect [0, 1, 2].map(dapples => Team.solo(Look { coat: :pearl, dapples }).points()) == [2, 6, 2]
  expect [2, 3, 4].map(dapples => Team.solo(Look { coat: :gold, dapples }).points()) == [2, 6, 2]
}

test "teams are made of the right horses" {
  expect Team.troika(look("bay 2")).members() == looks("bay 2, bay 2, bay 2")
  expect Team.grand_parade(look("gray 1")).members() == looks("gray 1, gray 2, gray 3, gray 4")
  expect Team.rainbow(0).members() == looks("bay 0, black 0, chestnut 0, gray 0")
}

test "a horse is a member of each team that's listed for it" {
  horse = Look { coat: each(Coat.all), dapples: each(0..6) }
  expect teams_with(horse).all(team => team.members().has(horse))
}

test "a horse without dapples can only lead a parade" {
  expect teams_with(look("bay 0")).size == 6
  expect teams_with(look("bay 3")).size == 11
}
