import ./helpers { named, view_of }

test "a rival completes its own team, and spoils the horse that its neighbor needs" {
  view = view_of("black 0, gray 1, bay 2, chestnut 3", "bay 2, bay 2", "gray 1, gray 1")
  expect each(Rival.all).choose(view) == Move { keep: 2, dapple: 1 }
}

test "a rival doesn't perfect a horse for its neighbor" {
  view = view_of("bay 2, gold 2, black 0", "bay 2, bay 2")
  expect each(Rival.all).choose(view) == Move { keep: 0, dapple: 2 }
}

test "a rival keeps the last horse without painting" {
  expect each(Rival.all).choose(view_of("bay 0")) == Move { keep: 0, dapple: none }
}

test "a rival perfects a horse that only it wants, for its return" {
  view = view_of("pearl 1, gray 0, gold 3, gold 3, bay 4, gold 3, black 0", "bay 5, bay 5, bay 5")
  expect Rival.wren.choose(view).dapple == 4
}

test "a rival starts the team that a remembered horse would finish" {
  view = view_of("bay 5, gray 5")
  remembered = named("gold 3, gold 3, pearl 1, bay 5", "Passed")
  expect each(Rival.all).choose(view).keep == 1
  expect each(Rival.all).choose(View { ..view, passed: [remembered] }).keep == 0
}

test "given the choice, Mabel spoils her neighbor's horse and Wren perfects one for herself" {
  view = view_of(
    "black 7, gray 1, bay 4, pearl 0, gold 0, gray 9",
    "black 7, black 7, black 7, bay 5, bay 5, bay 5",
    "bay 1, black 1, chestnut 1",
  )
  expect Rival.mabel.choose(view) == Move { keep: 0, dapple: 1 }
  expect Rival.wren.choose(view) == Move { keep: 0, dapple: 2 }
}
