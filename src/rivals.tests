import ./helpers { named }

fn view_of(herd: Str, own: Str = "", neighbor: Str = "") -> View {
  View {
    herd: named(herd),
    passed: [],
    stables: [named(own, "Own"), named(neighbor, "Next"), [], []],
  }
}

test "a rival completes its own team, and spoils the horse that its neighbor needs" {
  view = view_of("black 0, gray 1, bay 2, chestnut 3", "bay 2, bay 2", "gray 1, gray 1")
  expect each(Rival.all).choose(view) == Move { keep: 2, dapple: 1 }
}

test "a rival doesn't perfect a horse for its neighbor" {
  view = view_of("bay 2, gold 2, black 0", "bay 2, bay 2")
  expect each(Rival.all).choose(view) == Move { keep: 0, dapple: 2 }
}

test "a rival keeps the last horse without painting" {
  expect each(Rival.all).choose(view_of("bay 0")) == Move { keep: 0, dapple: none }
}
